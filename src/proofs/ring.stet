part of ring

proof fn same_entries(slots: [Page], oldest: Int) {
  claim every page: Page { rotated(slots, oldest).has(page) == slots.has(page) }
}

// `mark_all` puts the writes from `fitting` to `first_kept` straight into the bitmap. That ends the
// same as passing them through the slots.
proof fn skips_the_middle(
  entries: [Page],
  writes: [Page],
  fitting: Int,
  first_kept: Int,
  slot_count: Int,
) {
  require 0 <= fitting < writes.size, entries.size + fitting == slot_count, slot_count >= 1
  require first_kept == max(fitting, writes.size - slot_count)

  spec all = entries + writes
  spec count = pushed_out(all, slot_count)
  spec queue = entries + writes[..fitting] + writes[first_kept..]
  spec turns = writes.size - first_kept
  claim count > 0 and queue[turns..turns + slot_count] == all[count..]
  claim every page: Page {
    all[..count].has(page) == (writes[fitting..first_kept].has(page) or queue[..turns].has(page))
  }

  claim every page: Page {
    (entries.has(page) or writes.has(page)) == (all[..count].has(page) or all[count..].has(page))
  }
}

pub proof fn after_more(before: Ring, after: Ring, backlog: Backlog, writes: [Page]) {
  require before.holds(backlog), adds_writes(before, after, writes)
  require after.slot_count == before.slot_count
  claim after.holds(backlog.with_writes(writes, before.slot_count))
}

// A ring that's given its spilled pages, and then its entries, is as it was.
pub proof fn restored(
  before: Ring,
  after: Ring,
  spilled: [Packed],
  entries: [Page],
  backlog: Backlog,
) {
  require are_contents(spilled, entries, backlog), backlog.fits(before.slot_count)
  require before.entries().is_empty()
  require every page: Page { before.has_spilled(page) == listed(spilled).has(page) }
  require not (spilled.is_empty() and before.has_overflowed)
  require adds_writes(before, after, entries), after.slot_count == before.slot_count
  claim after.holds(backlog)

  if backlog.spilled > 0 {
    first = backlog.writes[0]
    prove backlog.writes[..backlog.spilled].has(first) and before.has_spilled(first)
  }
}

// The same for one that already had leftovers. If some writes were spilled, the rest fill the
// slots.
pub proof fn continued(
  start: Ring,
  before: Ring,
  after: Ring,
  spilled: [Packed],
  entries: [Page],
  leftovers: Backlog,
  writes: [Page],
) {
  require start.holds(leftovers), before.entries() == start.entries()
  require are_contents(spilled, entries, Backlog {}.with_writes(writes, start.slot_count))
  require every page: Page {
    before.has_spilled(page) == (start.has_spilled(page) or listed(spilled).has(page))
  }

  require not spilled.is_empty() or before.has_overflowed == start.has_overflowed
  require adds_writes(before, after, entries)
  require after.slot_count == start.slot_count, before.slot_count == start.slot_count
  claim after.holds(leftovers.with_writes(writes, start.slot_count))

  count = writes.size - start.slot_count
  if count > 0 {
    prove writes[..count].has(writes[0]) and before.has_spilled(writes[0])
    prove (leftovers.writes + writes)[..leftovers.writes.size + count]
      == leftovers.writes[..leftovers.spilled] + start.entries() + writes[..count]
  }
}

pub proof fn removes_both(before: Ring, between: Ring, after: Ring, lower: [Int], upper: [Int]) {
  require removes(before, between, upper), removes(between, after, lower)
  claim removes(before, after, lower + upper)

  history.without_both(before.entries(), lower, upper)
}

pub proof fn after_request(
  before: Ring,
  after: Ring,
  backlog: Backlog,
  request: portions.Request,
  place: Page,
  pages: [Int],
) {
  require before.holds(backlog), removes(before, after, pages)
  require pages == history.taken_by(backlog.writes, request, place),
    after.slot_count == before.slot_count
  require every page: Page { before.is_dirty(page) == backlog.writes.has(page) }
  claim after.holds(backlog.with_harvest(request, place))

  left = history.without(backlog.writes, pages)
  if before.has_overflowed {
    prove after.slots.is_empty() and left[..left.size] == left
    if left.size > 0 { prove left.has(left[0]) and after.is_dirty(left[0]) }
  }
}

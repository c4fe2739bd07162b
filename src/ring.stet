// A fixed ring of page numbers, which logs every write. Once it's full, each write pushes the
// oldest entry out into a summary bitmap. A harvest only reads that bitmap if this has happened.
part proofs/ring

import ./bitmap { Page, PageCount, all_fit, is_ascending, words_for }
import ./distinct
import ./history { Backlog }
import ./packed { Packed, listed }
import ./portions { Portion }
import ./summary { Summary }

pub type SlotCount = Int where 1 <= it <= bitmap.max_pages

pub type Ring {
  pub readonly page_count: PageCount,
  pub readonly slot_count: SlotCount,
  slots: List<Page> = [],  // those that are in use
  oldest: Size = 0,
  pub readonly has_overflowed: Bool = false,
  overflow: Summary? = none,  // made the first time that it's needed, and then kept
}
  claim @slots.size <= @slot_count and @oldest < @slot_count
  claim @oldest == 0 or (@has_overflowed and @slots.size == @slot_count)
  claim all_fit(@slots, words_for(@page_count))
  claim if @overflow is some(bits) {
    bits.words.size == words_for(@page_count)
  } else {
    not @has_overflowed
  }
  claim @has_overflowed or every page: Page { not @has_spilled(page) }
  claim every method {
    @page_count == old @page_count and @slot_count == old @slot_count
  }

pub fn Ring.new(page_count: PageCount, slot_count: SlotCount) -> Ring {
  claim result.page_count == page_count and result.slot_count == slot_count
  claim result.holds(Backlog {})

  Ring { page_count, slot_count }
}

pub fn Ring.with_bitmap(
  page_count: PageCount,
  slot_count: SlotCount,
  take overflow: Summary,
) -> Ring {
  proved require overflow.words.size == words_for(page_count)
  proved require every page: Page { not overflow.is_dirty(page) }
  claim result.page_count == page_count and result.slot_count == slot_count
  claim result.holds(Backlog {})

  Ring { page_count, slot_count, overflow }
}

// Returns none if it has never had one.
pub fn Ring.into_bitmap(take self) -> Summary? {
  claim if result is some(bits) {
    bits.words.size == (old self).word_count()
      and every page: Page { bits.is_dirty(page) == (old self).has_spilled(page) }
  }

  @overflow
}

pub spec fn Ring.word_count(self) -> Int { words_for(@page_count) }

pub spec fn Ring.has_spilled(self, page: Page) -> Bool {
  @overflow is some(bits) and bits.is_dirty(page)
}

pub spec fn Ring.is_dirty(self, page: Page) -> Bool { @slots.has(page) or @has_spilled(page) }

// What's in the slots, from the oldest on.
pub spec fn Ring.entries(self) -> [Page] { rotated(@slots, @oldest) }

spec fn rotated(slots: [Page], oldest: Int) -> [Page] {
  if 0 <= oldest <= slots.size { slots[oldest..] + slots[..oldest] } else { slots }
}

// How many of these writes a ring has no slot for.
pub spec fn pushed_out(writes: [Page], slot_count: Int) -> Int {
  min(max(writes.size - slot_count, 0), writes.size)
}

// The ring has the latest of these writes in its slots, and the rest in its bitmap.
pub spec fn Ring.holds(self, backlog: Backlog) -> Bool {
  backlog.fits(@slot_count)
    and @entries() == backlog.writes[backlog.spilled..]
    and @has_overflowed == (backlog.spilled > 0)
    and every page: Page {
      @has_spilled(page) == backlog.writes[..backlog.spilled].has(page)
    }
}

// What `take_contents` returns for such a ring.
pub spec fn are_contents(spilled: [Packed], entries: [Page], backlog: Backlog) -> Bool {
  0 <= backlog.spilled <= backlog.writes.size
    and entries == backlog.writes[backlog.spilled..]
    and (backlog.spilled > 0 or spilled.is_empty())
    and every page: Page {
      listed(spilled).has(page) == backlog.writes[..backlog.spilled].has(page)
    }
}

// `after` is `before` with these writes added.
pub spec fn adds_writes(before: Ring, after: Ring, writes: [Page]) -> Bool {
  all = before.entries() + writes
  count = pushed_out(all, before.slot_count)
  after.entries() == all[count..]
    and after.has_overflowed == (before.has_overflowed or count > 0)
    and every page: Page {
      after.has_spilled(page) == (before.has_spilled(page) or all[..count].has(page))
    }
}

pub fn Ring.mark_all(edit self, writes: [Page]) {
  proved require all_fit(writes, @word_count())
  claim every page: Page {
    @is_dirty(page) == ((old self).is_dirty(page) or writes.has(page))
  }

  claim adds_writes(old self, self, writes)

  fitting = min(writes.size, @slot_count - @slots.size)
  @slots.extend(writes[..fitting])
  spec full = rotated(@slots, @oldest)
  prove full == (old self).entries() + writes[..fitting]
  if fitting == writes.size { return }

  @start_overflow()
  edit overflow = @overflow else never

  // All but the last ringful would be pushed out again before this call ends.
  first_kept = max(fitting, writes.size - @slot_count)
  overflow.mark_all(writes[fitting..first_kept])
  spec before = overflow
  spec queue = full + writes[first_kept..]
  for done, page in writes[first_kept..] {
    invariant @oldest < @slots.size == @slot_count
      and rotated(@slots, @oldest) == queue[done..done + @slot_count]
    invariant every other: Page {
      overflow.is_dirty(other) == (before.is_dirty(other) or queue[..done].has(other))
    }

    overflow.mark(replace(edit @slots[@oldest], page))
    @oldest = if @oldest + 1 == @slot_count { 0 } else { @oldest + 1 }
  }

  proof skips_the_middle((old self).entries(), writes, fitting, first_kept, @slot_count)
  proof same_entries(@slots, @oldest)
  proof same_entries(old @slots, old @oldest)
}

// Puts pages straight into the bitmap, as if they'd been pushed out of the ring.
pub fn Ring.mark_packed(edit self, pages: Packed) {
  proved require pages.is_below(@word_count())
  claim every page: Page {
    @is_dirty(page) == ((old self).is_dirty(page) or pages.has(page))
  }

  claim every page: Page {
    @has_spilled(page) == ((old self).has_spilled(page) or pages.has(page))
  }

  claim @entries() == (old self).entries()

  if pages.words.is_empty() { return }
  @start_overflow()
  edit overflow = @overflow else never
  overflow.mark_packed(pages)
}

fn Ring.start_overflow(edit self) {
  @has_overflowed = true
  if @overflow is none { @overflow = Summary(@page_count) }
}

pub fn Ring.clear(edit self, dirty_words: [u32]) {
  proved require bitmap.all_below(dirty_words, @word_count())
  proved require every page: Page {
    if @is_dirty(page) { dirty_words.has(page / 64) }
  }

  claim @holds(Backlog {})

  if @has_overflowed and edit @overflow is some(overflow) { overflow.clear(dirty_words) }
  @empty_slots()
}

// Replaces what `pages` holds with the dirty pages.
pub fn Ring.harvest_all(edit self, edit pages: List<Page>) {
  claim @holds(Backlog {})
  claim is_ascending(pages)
  claim every page: Page { pages.has(page) == (old self).is_dirty(page) }
  claim every page: Page {
    @is_dirty(page) == ((old self).is_dirty(page) and not pages.has(page))
  }

  if @has_overflowed and edit @overflow is some(overflow) {
    overflow.mark_all(@slots)
    overflow.harvest_all(edit pages)
  } else {
    distinct.sort_into(edit @slots, edit pages)
  }

  @empty_slots()
}

pub fn Ring.harvest_all_packed(edit self) -> List<Packed> {
  claim is_ascending(listed(result))
  claim every page: Page { listed(result).has(page) == (old self).is_dirty(page) }
  claim @holds(Backlog {})
  claim every part in result { part.is_below(@word_count()) }

  if not @has_overflowed {
    var pages = List<Page>()
    @harvest_all(edit pages)
    return [Packed.of(pages)]
  }

  edit overflow = @overflow else never
  overflow.mark_all(@slots)
  parts = overflow.harvest_all_packed()
  @empty_slots()
  parts
}

// `pages` is just that portion of `before`'s dirty pages, and `after` is what's left.
pub spec fn gives_portion(before: Ring, after: Ring, portion: Portion, pages: [Int]) -> Bool {
  is_ascending(pages)
    and pages.size <= portion.limit
    and (every page: Page {
      pages.has(page) == (before.is_dirty(page) and portion.reaches(pages, page))
    })
    and removes(before, after, pages)
}

// `after` is `before` without these pages.
pub spec fn removes(before: Ring, after: Ring, pages: [Int]) -> Bool {
  (every page: Page {
    after.is_dirty(page) == (before.is_dirty(page) and not pages.has(page))
  })
    and if before.has_overflowed {
      after.entries().is_empty() and after.has_overflowed == any page: Page { after.is_dirty(page) }
    } else {
      after.entries() == before.entries().filter(page => not pages.has(page))
        and not after.has_overflowed
    }
}

// Replaces what `pages` holds with a portion of the dirty pages.
pub fn Ring.harvest_portion(edit self, portion: Portion, edit pages: List<Page>) {
  proved require portion.last < @word_count() * 64
  claim gives_portion(old self, self, portion, pages)

  if @has_overflowed {
    return packed.list_all(@harvest_overflowed_packed(portion), edit pages)
  }

  distinct.select_into(@slots, portion, edit pages)
  if pages.last() is some(last) {
    proof filter_same(
      @slots,
      page => not (portion.first <= page <= last),
      page => not pages.has(page),
    )
    @slots.retain(page => not (portion.first <= page <= last))
  } else {
    proof filter_all(@slots, page => not pages.has(page))
  }
}

pub fn Ring.harvest_portion_packed(edit self, portion: Portion) -> List<Packed> {
  proved require portion.last < @word_count() * 64
  claim gives_portion(old self, self, portion, listed(result)) and result.size <= bitmap.max_words

  if @has_overflowed { return @harvest_overflowed_packed(portion) }
  var pages = List<Page>()
  @harvest_portion(portion, edit pages)
  [Packed.of(pages)]
}

// The entries stay in the bitmap, so that draining a backlog only marks them once.
fn Ring.harvest_overflowed_packed(edit self, portion: Portion) -> List<Packed> {
  proved require @has_overflowed, portion.last < @word_count() * 64
  claim gives_portion(old self, self, portion, listed(result)) and result.size <= bitmap.max_words

  edit overflow = @overflow else never
  overflow.mark_all(@slots)
  parts = overflow.harvest_portion_packed(portion)
  @has_overflowed = not overflow.is_clean()
  @slots.clear()
  @oldest = 0
  parts
}

// Empties the ring. Returns the pages that it had pushed out, and its entries from the oldest on.
pub fn Ring.take_contents(edit self) -> (List<Packed>, List<Page>) {
  claim @holds(Backlog {})
  claim every page: Page { listed(result.0).has(page) == (old self).has_spilled(page) }
  claim every part in result.0 { part.is_below(@word_count()) }
  claim old @has_overflowed or result.0.is_empty()
  claim result.1 == (old self).entries()

  spilled = if @has_overflowed and edit @overflow is some(bits) {
    bits.harvest_all_packed()
  } else {
    []
  }

  entries = @slots[@oldest..] + @slots[..@oldest]
  @empty_slots()
  (spilled, entries)
}

inline fn Ring.empty_slots(edit self) {
  proved require every page: Page { not @has_spilled(page) }

  @slots.clear()
  @oldest = 0
  @has_overflowed = false
}

// What a trace says, and what its harvests should be. This is only for claims and proofs.
import ./bitmap { Page, is_ascending, max_pages }
import ./bits
import ./portions { Portion }

// Some writes, and the harvest that follows them. A plain one has no portion.
pub spec data Pass { writes: List<Page>, portion: Portion? }

// Each pass that has ended, and the writes since the last harvest.
pub spec data History { passes: List<Pass> = [], pending: List<Page> = [] }

pub spec fn History.with_writes(self, writes: [Page]) -> History {
  History { passes: @passes, pending: @pending + writes }
}

pub spec fn History.with_harvest(self, portion: Portion?) -> History {
  History { passes: @passes + [Pass { writes: @pending, portion }] }
}

pub spec fn History.with_passes(self, passes: [Pass]) -> History {
  claim result.passes.size == @passes.size + passes.size
  claim passes.is_empty() or result.pending.is_empty()

  last = passes.last() else return self
  @with_passes(passes[..passes.size - 1]).with_writes(last.writes).with_harvest(last.portion)
}

pub spec fn History.then(self, later: History) -> History {
  @with_passes(later.passes).with_writes(later.pending)
}

// A trace needs a pass, and can't end in the middle of one.
pub spec fn History.is_finished(self) -> Bool { not @passes.is_empty() and @pending.is_empty() }

// The writes that no harvest has taken yet, in order. Their pages are the dirty ones.
pub spec fn History.unharvested(self) -> [Page] { leftovers(@passes) + @pending }

pub spec fn leftovers(passes: [Pass]) -> [Page] {
  last = passes.last() else return []
  left_by(leftovers(passes[..passes.size - 1]) + last.writes, last.portion)
}

// The right answer for each pass.
pub spec fn answers(passes: [Pass]) -> [[Int]] {
  claim result.size == passes.size

  last = passes.last() else return []
  earlier = passes[..passes.size - 1]
  answers(earlier) + [taken_by(leftovers(earlier) + last.writes, last.portion)]
}

// What a harvest returns after these writes: the lowest of the pages that are in its range.
pub spec fn taken_by(writes: [Page], portion: Portion?) -> [Int] {
  opaque

  asked = portion else return harvest_of(writes)
  in_range = harvest_of(writes).filter(page => asked.first <= page <= asked.last)
  in_range[..min(asked.limit, in_range.size)]
}

pub spec fn left_by(writes: [Page], portion: Portion?) -> [Page] {
  if portion is none { [] } else { without(writes, taken_by(writes, portion)) }
}

pub spec fn without(writes: [Page], pages: [Int]) -> [Page] {
  claim every page: Page {
    result.has(page) == (writes.has(page) and not pages.has(page))
  }

  writes.filter(page => not pages.has(page))
}

// The writes that no harvest has taken yet, as a ring has them. It has pushed the first `spilled`
// of them out into its bitmap, and has the rest in its slots.
pub spec data Backlog { writes: List<Page> = [], spilled: Int = 0 }

pub spec fn Backlog.fits(self, slot_count: Int) -> Bool {
  0 <= @spilled <= @writes.size <= @spilled + slot_count
}

pub spec fn Backlog.with_writes(self, writes: [Page], slot_count: Int) -> Backlog {
  all = @writes + writes
  Backlog { writes: all, spilled: max(@spilled, all.size - slot_count) }
}

// A ring that has overflowed stays so while any page is left, with all of them in its bitmap.
pub spec fn Backlog.with_harvest(self, portion: Portion?) -> Backlog {
  left = left_by(@writes, portion)
  Backlog { writes: left, spilled: if @spilled > 0 { left.size } else { 0 } }
}

// What a whole trace leaves behind.
pub spec fn backlog_after(passes: [Pass], slot_count: Int) -> Backlog {
  claim result.writes == leftovers(passes)
  claim slot_count < 0 or result.fits(slot_count)

  last = passes.last() else return Backlog {}
  backlog_after(passes[..passes.size - 1], slot_count)
    .with_writes(last.writes, slot_count)
    .with_harvest(last.portion)
}

// No written page is lost. It's returned by its own pass's harvest or a later one, or is still
// dirty.
pub proof fn loses_no_page(passes: [Pass], pass: Int, page: Page) {
  require 0 <= pass < passes.size, passes[pass].writes.has(page)
  claim leftovers(passes).has(page)
    or any later in pass..passes.size { answers(passes)[later].has(page) }

  if pass < passes.size - 1 { loses_no_page(passes[..passes.size - 1], pass, page) }
}

// The right answer for a plain harvest. No written page is missed, no other page is returned, and
// none is out of order or repeated.
pub spec fn harvest_of(writes: [Page]) -> [Int] {
  opaque

  claim is_ascending(result)
  claim every page in result { 0 <= page < max_pages and writes.has(page) }
  claim every page in writes { result.has(page) }

  written_below(writes, max_pages)
}

spec fn written_below(writes: [Page], limit: Int) -> [Int] {
  opaque

  claim is_ascending(result)
  claim every page in result { 0 <= page < limit and writes.has(page) }
  claim every page in writes { page >= limit or result.has(page) }
  decreases limit

  if limit <= 0 { return [] }
  written_below(writes, limit - 1) + if writes.has(limit - 1) { [limit - 1] } else { [] }
}

pub proof fn only_one_harvest(pages: [Int], writes: [Page]) {
  require is_ascending(pages), every page in pages { 0 <= page < max_pages }
  require every page: Page { pages.has(page) == writes.has(page) }
  claim pages == harvest_of(writes)
}

// The same for a partial harvest, from what the trackers claim of one.
pub proof fn only_one_portion(pages: [Int], writes: [Page], portion: Portion) {
  require is_ascending(pages), pages.size <= portion.limit
  require every page in pages { 0 <= page < max_pages }
  require every page: Page {
    pages.has(page) == (writes.has(page) and portion.reaches(pages, page))
  }

  claim pages == taken_by(writes, portion)

  in_range = harvest_of(writes).filter(page => portion.first <= page <= portion.last)
  prove every page in pages { writes.has(Page(page)) and in_range.has(page) }

  bits.lowest_pages(pages, in_range)
  if pages.size < portion.limit { bits.same_pages(pages, in_range) }
}

// The dirty pages are those that a harvest takes and those that it leaves.
pub proof fn counts_left(writes: [Page], portion: Portion) {
  claim harvest_of(left_by(writes, portion)).size
    == harvest_of(writes).size - taken_by(writes, portion).size

  counts_without(writes, taken_by(writes, portion))
}

pub proof fn leaves_nothing(writes: [Page], portion: Portion) {
  spec left = left_by(writes, portion)
  claim left.is_empty() == (taken_by(writes, portion).size >= harvest_of(writes).size)

  counts_left(writes, portion)
  if harvest_of(left).size > 0 { prove left.has(harvest_of(left)[0]) }
}

proof fn counts_without(writes: [Page], pages: [Int]) {
  require is_ascending(pages), every page in pages { 0 <= page < max_pages and writes.has(page) }
  claim harvest_of(without(writes, pages)).size == harvest_of(writes).size - pages.size

  if pages.last() is some(last) {
    earlier = pages[..pages.size - 1]
    counts_without(writes, earlier)
    one_more_write(without(writes, pages), Page(last))
    only_one_harvest(harvest_of(without(writes, earlier)), without(writes, pages) + [Page(last)])
  }
}

pub proof fn one_more_write(writes: [Page], page: Page) {
  claim harvest_of(writes + [page]).size == harvest_of(writes).size + Int(not writes.has(page))
  claim harvest_of(writes + [page]).size <= max_pages

  one_more_below(writes, page, max_pages)
  bits.few_enough(harvest_of(writes + [page]), max_pages)
}

proof fn one_more_below(writes: [Page], page: Page, limit: Int) {
  claim written_below(writes + [page], limit).size
    == written_below(writes, limit).size + Int(page < limit and not writes.has(page))
  decreases limit

  if limit > 0 { one_more_below(writes, page, limit - 1) }
}

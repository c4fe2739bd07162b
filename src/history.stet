// What a trace says, and what its harvests should be. This is only for claims and proofs.
import ./bitmap { Page, is_ascending, max_pages }
import ./bits

// The writes of each pass that has ended, and those since the last harvest.
pub spec data History { passes: List<List<Page>> = [], pending: List<Page> = [] }

pub spec fn History.with_writes(self, writes: [Page]) -> History {
  History { passes: @passes, pending: @pending + writes }
}

pub spec fn History.with_harvest(self) -> History { History { passes: @passes + [@pending] } }

pub spec fn History.with_passes(self, passes: [List<Page>]) -> History {
  claim result.passes.size == @passes.size + passes.size
  claim passes.is_empty() or result.pending.is_empty()

  last = passes.last() else return self
  @with_passes(passes[..passes.size - 1]).with_writes(last).with_harvest()
}

pub spec fn History.then(self, later: History) -> History {
  @with_passes(later.passes).with_writes(later.pending)
}

// A trace needs a pass, and can't end in the middle of one.
pub spec fn History.is_finished(self) -> Bool { not @passes.is_empty() and @pending.is_empty() }

// The right answer for a pass. No written page is missed, no other page is returned, and none is
// out of order or repeated.
pub spec fn harvest_of(writes: [Page]) -> [Int] {
  opaque

  claim is_ascending(result)
  claim every page in result { 0 <= page < max_pages and writes.has(page) }
  claim every page in writes { result.has(page) }

  written_below(writes, max_pages)
}

spec fn written_below(writes: [Page], limit: Int) -> [Int] {
  opaque

  claim is_ascending(result)
  claim every page in result { 0 <= page < limit and writes.has(page) }
  claim every page in writes { page >= limit or result.has(page) }
  decreases limit

  if limit <= 0 { return [] }
  written_below(writes, limit - 1) + if writes.has(limit - 1) { [limit - 1] } else { [] }
}

pub proof fn only_one_harvest(pages: [Int], writes: [Page]) {
  require is_ascending(pages), every page in pages { 0 <= page < max_pages }
  require every page: Page { pages.has(page) == writes.has(page) }
  claim pages == harvest_of(writes)

  bits.same_pages(pages, harvest_of(writes))
}

pub proof fn one_more_write(writes: [Page], page: Page) {
  claim harvest_of(writes + [page]).size == harvest_of(writes).size + Int(not writes.has(page))
  claim harvest_of(writes + [page]).size <= max_pages

  one_more_below(writes, page, max_pages)
  bits.few_enough(harvest_of(writes + [page]), max_pages)
}

proof fn one_more_below(writes: [Page], page: Page, limit: Int) {
  claim written_below(writes + [page], limit).size
    == written_below(writes, limit).size + Int(page < limit and not writes.has(page))
  decreases limit

  if limit > 0 { one_more_below(writes, page, limit - 1) }
}

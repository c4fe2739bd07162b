// What a trace says, and what its harvests should be. This is only for claims and proofs.
import ./bitmap { Page, is_ascending, max_pages }
import ./bits
import ./portions { Circuit, Portion, Request, is_before }

// Some writes, and the harvest that follows them. A plain one has no request.
pub spec data Pass { writes: List<Page>, request: Request? }

// Each pass that has ended, and the writes since the last harvest.
pub spec data History { passes: List<Pass> = [], pending: List<Page> = [] }

pub spec fn History.with_writes(self, writes: [Page]) -> History {
  History { passes: @passes, pending: @pending + writes }
}

pub spec fn History.with_harvest(self, request: Request?) -> History {
  History { passes: @passes + [Pass { writes: @pending, request }] }
}

pub spec fn History.with_passes(self, passes: [Pass]) -> History {
  claim result.passes.size == @passes.size + passes.size
  claim passes.is_empty() or result.pending.is_empty()

  last = passes.last() else return self
  @with_passes(passes[..passes.size - 1]).with_writes(last.writes).with_harvest(last.request)
}

pub spec fn History.then(self, later: History) -> History {
  @with_passes(later.passes).with_writes(later.pending)
}

// A trace needs a pass, and can't end in the middle of one.
pub spec fn History.is_finished(self) -> Bool { not @passes.is_empty() and @pending.is_empty() }

// The writes that no harvest has taken yet, in order. Their pages are the dirty ones.
pub spec fn History.unharvested(self) -> [Page] { leftovers(@passes) + @pending }

pub spec fn leftovers(passes: [Pass]) -> [Page] {
  last = passes.last() else return []
  earlier = passes[..passes.size - 1]
  left_by(leftovers(earlier) + last.writes, last.request, place_after(earlier))
}

// Where the next `harvest next` starts.
pub spec fn place_after(passes: [Pass]) -> Page {
  last = passes.last() else return 0
  earlier = passes[..passes.size - 1]
  moved_by(leftovers(earlier) + last.writes, last.request, place_after(earlier))
}

// The right answer for each pass.
pub spec fn answers(passes: [Pass]) -> [[Int]] {
  claim result.size == passes.size

  last = passes.last() else return []
  earlier = passes[..passes.size - 1]
  answers(earlier)
    + [taken_by(leftovers(earlier) + last.writes, last.request, place_after(earlier))]
}

// What a harvest returns after these writes, when the trace is at this place.
pub spec fn taken_by(writes: [Page], request: Request?, place: Page) -> [Int] {
  match request {
    none => harvest_of(writes)
    some(:portion(portion)) => portion_of(writes, portion)
    some(:next(circuit)) =>
      harvest_of(writes).filter(page => met_by(writes, circuit, place).has(page))
  }
}

// The lowest of the pages that are in its range.
pub spec fn portion_of(writes: [Page], portion: Portion) -> [Int] {
  opaque

  in_range = harvest_of(writes).filter(page => portion.first <= page <= portion.last)
  in_range[..min(portion.limit, in_range.size)]
}

// The pages that `harvest next` takes, in the order that it comes to them.
pub spec fn met_by(writes: [Page], circuit: Circuit, place: Page) -> [Int] {
  opaque

  dirty = harvest_of(writes)
  all = dirty.filter(page => page >= place) + dirty.filter(page => page < place)
  all[..min(circuit.limit, all.size)]
}

pub spec fn left_by(writes: [Page], request: Request?, place: Page) -> [Page] {
  if request is none { [] } else { without(writes, taken_by(writes, request, place)) }
}

// The place that a harvest leaves.
pub spec fn moved_by(writes: [Page], request: Request?, place: Page) -> Page {
  some(:next(circuit)) = request else return place
  last = met_by(writes, circuit, place).last() else return place
  if 0 <= last < circuit.page_count - 1 { Page(last + 1) } else { 0 }
}

pub spec fn without(writes: [Page], pages: [Int]) -> [Page] {
  claim every page: Page {
    result.has(page) == (writes.has(page) and not pages.has(page))
  }

  writes.filter(page => not pages.has(page))
}

pub proof fn without_both(writes: [Page], lower: [Int], upper: [Int]) {
  claim without(without(writes, upper), lower) == without(writes, lower + upper)

  if writes.last() is some(last) {
    earlier = writes[..writes.size - 1]
    without_both(earlier, lower, upper)
  }
}

// The writes that no harvest has taken yet, as a ring has them. It has pushed the first `spilled`
// of them out into its bitmap, and has the rest in its slots.
pub spec data Backlog { writes: List<Page> = [], spilled: Int = 0 }

pub spec fn Backlog.fits(self, slot_count: Int) -> Bool {
  0 <= @spilled <= @writes.size <= @spilled + slot_count
}

pub spec fn Backlog.with_writes(self, writes: [Page], slot_count: Int) -> Backlog {
  all = @writes + writes
  Backlog { writes: all, spilled: max(@spilled, all.size - slot_count) }
}

// A ring that has overflowed stays so while any page is left, with all of them in its bitmap.
pub spec fn Backlog.with_harvest(self, request: Request?, place: Page) -> Backlog {
  left = left_by(@writes, request, place)
  Backlog { writes: left, spilled: if @spilled > 0 { left.size } else { 0 } }
}

// What a whole trace leaves behind.
pub spec fn backlog_after(passes: [Pass], slot_count: Int) -> Backlog {
  claim result.writes == leftovers(passes)
  claim slot_count < 0 or result.fits(slot_count)

  last = passes.last() else return Backlog {}
  earlier = passes[..passes.size - 1]
  backlog_after(earlier, slot_count)
    .with_writes(last.writes, slot_count)
    .with_harvest(last.request, place_after(earlier))
}

// No written page is lost. It's returned by its own pass's harvest or a later one, or is still
// dirty.
pub proof fn loses_no_page(passes: [Pass], pass: Int, page: Page) {
  require 0 <= pass < passes.size, passes[pass].writes.has(page)
  claim leftovers(passes).has(page)
    or any later in pass..passes.size { answers(passes)[later].has(page) }

  if pass < passes.size - 1 { loses_no_page(passes[..passes.size - 1], pass, page) }
}

// No page stays dirty while `harvest next` takes some other page twice. If it takes `other` in
// passes `first` and `second`, a page that was dirty for the first is taken by the second at
// latest.
pub proof fn starves_no_page(
  passes: [Pass],
  page_count: Int,
  first: Int,
  second: Int,
  page: Page,
  other: Page,
) {
  require 0 <= first < second < passes.size, page < page_count, other < page_count
  require every pass in passes {
    pass.request is not some(request) or request.fits(page_count)
  }

  require passes[first].request is some(:next(_)), answers(passes)[first].has(other)
  require passes[second].request is some(:next(_)), answers(passes)[second].has(other)
  require (leftovers(passes[..first]) + passes[first].writes).has(page)
  claim any pass in first..second + 1 { answers(passes)[pass].has(page) }

  if every pass in first..second + 1 { not answers(passes)[pass].has(page) } {
    stays_ahead(passes, page_count, first, second, page, other)
    one_pass(passes, second)
    writes = leftovers(passes[..second]) + passes[second].writes
    keeps_turns(writes, passes[second].request, place_after(passes[..second]), page, other)
  }
}

// A page that was left when `other` was taken comes before it, for as long as it's left.
proof fn stays_ahead(
  passes: [Pass],
  page_count: Int,
  first: Int,
  end: Int,
  page: Page,
  other: Page,
) {
  require 0 <= first < end <= passes.size, page < page_count, other < page_count
  require every pass in passes {
    pass.request is not some(request) or request.fits(page_count)
  }

  require passes[first].request is some(:next(_)), answers(passes)[first].has(other)
  require (leftovers(passes[..first]) + passes[first].writes).has(page)
  require every pass in first..end { not answers(passes)[pass].has(page) }
  claim leftovers(passes[..end]).has(page) and is_before(place_after(passes[..end]), page, other)
  decreases end

  last = end - 1
  if last > first { stays_ahead(passes, page_count, first, last, page, other) }
  one_pass(passes, last)
  writes = leftovers(passes[..last]) + passes[last].writes
  keeps_turns(writes, passes[last].request, place_after(passes[..last]), page, other)
}

proof fn one_pass(passes: [Pass], at: Int) {
  require 0 <= at < passes.size

  spec writes = leftovers(passes[..at]) + passes[at].writes
  spec place = place_after(passes[..at])
  claim answers(passes)[at] == taken_by(writes, passes[at].request, place)
  claim leftovers(passes[..at + 1]) == left_by(writes, passes[at].request, place)
  claim place_after(passes[..at + 1]) == moved_by(writes, passes[at].request, place)

  if at < passes.size - 1 { one_pass(passes[..passes.size - 1], at) }
}

// What one harvest does to a dirty page that it leaves.
proof fn keeps_turns(writes: [Page], request: Request?, place: Page, page: Page, other: Page) {
  require writes.has(page), not taken_by(writes, request, place).has(page)
  require if request is some(:next(circuit)) {
    page < circuit.page_count and other < circuit.page_count
  }

  spec takes_other = request is some(:next(_)) and taken_by(writes, request, place).has(other)
  claim left_by(writes, request, place).has(page)
  claim not (takes_other and is_before(place, page, other))
  claim if takes_other or is_before(place, page, other) {
    is_before(moved_by(writes, request, place), page, other)
  }

  if request is some(:next(circuit)) { meets_in_order(writes, circuit, place, page) }
}

proof fn meets_in_order(writes: [Page], circuit: Circuit, place: Page, page: Page) {
  spec met = met_by(writes, circuit, place)

  require writes.has(page), not met.has(page)

  claim met.size > 0 and 0 <= met[met.size - 1] and is_before(place, met[met.size - 1], page)
  claim every other in met { not is_before(place, met[met.size - 1], other) }

  upper = harvest_of(writes).filter(each => each >= place)
  lower = harvest_of(writes).filter(each => each < place)
  prove is_ascending(upper) and is_ascending(lower) and (upper + lower).has(page)
  prove met == (upper + lower)[..min(circuit.limit, upper.size + lower.size)]
}

// The right answer for a plain harvest. No written page is missed, no other page is returned, and
// none is out of order or repeated.
pub spec fn harvest_of(writes: [Page]) -> [Int] {
  opaque

  claim is_ascending(result)
  claim every page in result { 0 <= page < max_pages and writes.has(page) }
  claim every page in writes { result.has(page) }

  written_below(writes, max_pages)
}

spec fn written_below(writes: [Page], limit: Int) -> [Int] {
  opaque

  claim is_ascending(result)
  claim every page in result { 0 <= page < limit and writes.has(page) }
  claim every page in writes { page >= limit or result.has(page) }
  decreases limit

  if limit <= 0 { return [] }
  written_below(writes, limit - 1) + if writes.has(limit - 1) { [limit - 1] } else { [] }
}

pub proof fn only_one_harvest(pages: [Int], writes: [Page]) {
  require is_ascending(pages), every page in pages { 0 <= page < max_pages }
  require every page: Page { pages.has(page) == writes.has(page) }
  claim pages == harvest_of(writes)
}

// The same for a partial harvest, from what the trackers claim of one.
pub proof fn only_one_portion(pages: [Int], writes: [Page], portion: Portion) {
  require is_ascending(pages), pages.size <= portion.limit
  require every page in pages { 0 <= page < max_pages }
  require every page: Page {
    pages.has(page) == (writes.has(page) and portion.reaches(pages, page))
  }

  claim pages == portion_of(writes, portion)

  in_range = harvest_of(writes).filter(page => portion.first <= page <= portion.last)
  prove every page in pages { writes.has(Page(page)) and in_range.has(page) }

  bits.lowest_pages(pages, in_range)
  if pages.size < portion.limit { bits.same_pages(pages, in_range) }
}

// The same for any request, and for the place that it leaves.
pub proof fn only_one_answer(
  pages: [Int],
  writes: [Page],
  request: Request,
  place: Page,
  new_place: Page,
) {
  require is_ascending(pages), pages.size <= request.limit(), request.moves(place, pages, new_place)
  require every page in pages { 0 <= page < max_pages }
  require if request is :next(circuit) {
    every page in writes { page < circuit.page_count }
  }

  require every page: Page {
    pages.has(page) == (writes.has(page) and request.reaches(place, pages, page))
  }

  claim pages == taken_by(writes, request, place) and new_place == moved_by(writes, request, place)

  match request {
    :portion(portion) => only_one_portion(pages, writes, portion)
    :next(circuit) => {
      only_one_circuit(pages, writes, circuit, place)
      bits.same_pages(pages, taken_by(writes, request, place))
    }
  }
}

proof fn only_one_circuit(pages: [Int], writes: [Page], circuit: Circuit, place: Page) {
  require is_ascending(pages), pages.size <= circuit.limit
  require every page in pages { 0 <= page < max_pages }
  require every page in writes { page < circuit.page_count }
  require every page: Page {
    pages.has(page) == (writes.has(page) and circuit.reaches(place, pages, page))
  }

  spec upper = pages.filter(page => page >= place)
  spec lower = pages.filter(page => page < place)
  claim met_by(writes, circuit, place) == upper + lower

  all_upper = harvest_of(writes).filter(page => page >= place)
  all_lower = harvest_of(writes).filter(page => page < place)
  prove every page in pages { writes.has(Page(page)) and harvest_of(writes).has(page) }
  prove upper.size + lower.size == pages.size
  bits.lowest_pages(upper, all_upper)
  bits.lowest_pages(lower, all_lower)
  if upper.size < circuit.limit { bits.same_pages(upper, all_upper) }
  if pages.size < circuit.limit { bits.same_pages(lower, all_lower) }
}

// The dirty pages are those that a harvest takes and those that it leaves.
pub proof fn counts_left(writes: [Page], request: Request?, place: Page) {
  claim harvest_of(left_by(writes, request, place)).size
    == harvest_of(writes).size - taken_by(writes, request, place).size

  counts_without(writes, taken_by(writes, request, place))
}

pub proof fn leaves_nothing(writes: [Page], request: Request?, place: Page) {
  spec left = left_by(writes, request, place)
  claim left.is_empty() == (taken_by(writes, request, place).size >= harvest_of(writes).size)

  counts_left(writes, request, place)
  if harvest_of(left).size > 0 { prove left.has(harvest_of(left)[0]) }
}

pub proof fn counts_without(writes: [Page], pages: [Int]) {
  require is_ascending(pages), every page in pages { 0 <= page < max_pages and writes.has(page) }
  claim harvest_of(without(writes, pages)).size == harvest_of(writes).size - pages.size

  if pages.last() is some(last) {
    earlier = pages[..pages.size - 1]
    counts_without(writes, earlier)
    one_more_write(without(writes, pages), Page(last))
    only_one_harvest(harvest_of(without(writes, earlier)), without(writes, pages) + [Page(last)])
  }
}

pub proof fn one_more_write(writes: [Page], page: Page) {
  claim harvest_of(writes + [page]).size == harvest_of(writes).size + Int(not writes.has(page))
  claim harvest_of(writes + [page]).size <= max_pages

  one_more_below(writes, page, max_pages)
  bits.few_enough(harvest_of(writes + [page]), max_pages)
}

proof fn one_more_below(writes: [Page], page: Page, limit: Int) {
  claim written_below(writes + [page], limit).size
    == written_below(writes, limit).size + Int(page < limit and not writes.has(page))
  decreases limit

  if limit > 0 { one_more_below(writes, page, limit - 1) }
}

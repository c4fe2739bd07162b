// What a partial harvest asks for.
import ./bitmap { Page, PageCount, is_ascending }

pub type Request = portion(Portion) | next(Circuit)

// Whether a trace with this size of memory can make the request.
pub spec fn Request.fits(self, page_count: Int) -> Bool {
  match self {
    :portion(portion) => portion.last < page_count
    :next(circuit) => circuit.page_count == page_count
  }
}

pub spec fn Request.limit(self) -> Int {
  match self {
    :portion(portion) => portion.limit
    :next(circuit) => circuit.limit
  }
}

pub spec fn Request.reaches(self, place: Page, pages: [Int], page: Int) -> Bool {
  match self {
    :portion(portion) => portion.reaches(pages, page)
    :next(circuit) => circuit.reaches(place, pages, page)
  }
}

pub spec fn Request.moves(self, place: Page, pages: [Int], new_place: Page) -> Bool {
  if self is :next(circuit) { circuit.moves(place, pages, new_place) } else { new_place == place }
}

// The `limit` lowest dirty pages from `first` to `last`, both included.
pub data Portion { first: Page, last: Page, limit: PageCount } where first <= last

// Whether a harvest that returned `pages` got as far as this page. It ends where its range does,
// unless it reaches its limit first.
pub spec fn Portion.reaches(self, pages: [Int], page: Int) -> Bool {
  @first <= page <= @last and (pages.size < @limit or page <= pages[pages.size - 1])
}

// What `harvest next` asks for: the first `limit` dirty pages on the way round memory from a place.
// That's the portion from the place up, and then one from below it.
pub data Circuit { page_count: PageCount, limit: PageCount }

// Whether a harvest that starts at `place` comes to page `a` before page `b`.
pub spec fn is_before(place: Page, a: Int, b: Int) -> Bool {
  if (a < place) == (b < place) { a < b } else { b < place }
}

// Whether a harvest that returned `pages` got as far as this page. It goes all the way round,
// unless it reaches its limit first.
pub spec fn Circuit.reaches(self, place: Page, pages: [Int], page: Int) -> Bool {
  0 <= page < @page_count
    and (pages.size < @limit or any taken in pages { not is_before(place, taken, page) })
}

// Whether such a harvest leaves the trace at `new_place`.
pub spec fn Circuit.moves(self, place: Page, pages: [Int], new_place: Page) -> Bool {
  if pages.is_empty() { return new_place == place }
  any last in pages {
    (every page in pages { not is_before(place, last, page) })
      and Int(new_place) == if last + 1 < @page_count { last + 1 } else { 0 }
  }
}

pub fn Circuit.upper(self, place: Page) -> Portion {
  proved require place < @page_count

  Portion { first: place, last: Page(@page_count - 1), limit: @limit }
}

// Returns none if the upper portion's `taken` pages were enough, or no page is below the place.
pub fn Circuit.lower(self, place: Page, taken: Int) -> Portion? {
  proved require 0 <= taken <= @limit

  if place == 0 or taken == @limit { return none }
  Portion { first: 0, last: place - 1, limit: @limit - taken }
}

// `last` is the last dirty page that the harvest came to, if there was one.
pub fn Circuit.place_after(self, place: Page, last: Page?) -> Page {
  page = last else return place
  if Int(page) + 1 < @page_count { page + 1 } else { 0 }
}

// The two portions make up the circuit.
pub proof fn joins_halves(circuit: Circuit, place: Page, lower: [Int], upper: [Int]) {
  require place < circuit.page_count, lower.size + upper.size <= circuit.limit
  require is_ascending(lower), every page in lower { 0 <= page < place }
  require is_ascending(upper), every page in upper { place <= page < circuit.page_count }
  claim is_ascending(lower + upper)
  claim every page: Page {
    circuit.reaches(place, lower + upper, page)
      == (circuit.upper(place).reaches(upper, page)
        or (circuit.lower(place, upper.size) is some(rest) and rest.reaches(lower, page)))
  }

  spec last = (lower.last() else upper.last()).map(page => Page(page))
  claim circuit.moves(place, lower + upper, circuit.place_after(place, last))
}

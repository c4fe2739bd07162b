// What a partial harvest asks for.
import ./bitmap { Page, PageCount }

pub type Request = portion(Portion) | next(Circuit)

// Whether a trace with this size of memory can make the request.
pub spec fn Request.fits(self, page_count: Int) -> Bool {
  match self {
    :portion(portion) => portion.last < page_count
    :next(circuit) => circuit.page_count == page_count
  }
}

// The `limit` lowest dirty pages from `first` to `last`, both included.
pub data Portion { first: Page, last: Page, limit: PageCount } where first <= last

// Whether a harvest that returned `pages` got as far as this page. It ends where its range does,
// unless it reaches its limit first.
pub spec fn Portion.reaches(self, pages: [Int], page: Int) -> Bool {
  @first <= page <= @last and (pages.size < @limit or page <= pages[pages.size - 1])
}

// What `harvest next` asks for: the first `limit` dirty pages on the way round memory from a place.
// That's the portion from the place up, and then one from below it.
pub data Circuit { page_count: PageCount, limit: PageCount }

pub fn Circuit.upper(self, place: Page) -> Portion {
  proved require place < @page_count

  Portion { first: place, last: Page(@page_count - 1), limit: @limit }
}

// Returns none if the upper portion's `taken` pages were enough, or no page is below the place.
pub fn Circuit.lower(self, place: Page, taken: Int) -> Portion? {
  proved require 0 <= taken <= @limit

  if place == 0 or taken == @limit { return none }
  Portion { first: 0, last: place - 1, limit: @limit - taken }
}

// `last` is the last dirty page that the harvest came to, if there was one.
pub fn Circuit.place_after(self, place: Page, last: Page?) -> Page {
  page = last else return place
  if Int(page) + 1 < @page_count { page + 1 } else { 0 }
}

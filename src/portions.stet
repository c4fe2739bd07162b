// What a partial harvest asks for.
import ./bitmap { Page, PageCount }

// The `limit` lowest dirty pages from `first` to `last`, both included.
pub data Portion { first: Page, last: Page, limit: PageCount } where first <= last

// Whether a harvest that returned `pages` got as far as this page. It ends where its range does,
// unless it reaches its limit first.
pub spec fn Portion.reaches(self, pages: [Int], page: Int) -> Bool {
  @first <= page <= @last and (pages.size < @limit or page <= pages[pages.size - 1])
}

// The layout that all three trackers share. Page p is bit p % 64 of word p / 64, and the words come
// in whole groups of 64, so that one summary word describes one group.
pub type Page = u32

pub const max_pages = 1 << 32
pub const max_words = max_pages / 64

pub type PageCount = Int where 1 <= it <= max_pages

pub spec fn is_set(words: [u64], page: Int) -> Bool {
  0 <= page < words.size * 64 and has_bit(words[page / 64], page % 64)
}

// Sorted, with no duplicates.
pub spec fn is_ascending(pages: [Int]) -> Bool {
  every j in 0..pages.size {
    every i in 0..j { pages[i] < pages[j] }
  }
}

pub spec fn is_whole_groups(words: [u64]) -> Bool {
  words.size % 64 == 0 and words.size <= max_words
}

pub spec fn words_for(page_count: Int) -> Int { (page_count + 4095) / 4096 * 64 }

// Whether a bitmap of this many words has a bit for each of the pages.
pub spec fn all_fit(pages: [Page], word_count: Int) -> Bool {
  every page in pages { page < word_count * 64 }
}

pub spec fn all_below(indexes: [u32], word_count: Int) -> Bool {
  every index in indexes { index < word_count }
}

// Returns a bitmap with no bit set.
pub fn new(page_count: PageCount) -> List<u64> {
  claim is_whole_groups(result) and result.size * 64 >= page_count
  claim result.size == words_for(page_count)
  claim every word in result { word == 0 }

  List.filled(page_count.ceil_div(64 * 64) * 64, u64(0))
}

pub inline fn set(edit words: [u64], page: Page) {
  require page / 64 < words.size
  claim every other: Page {
    is_set(words, other) == (is_set(old words, other) or other == page)
  }

  words[page / 64] |= u64(1) << Int(page % 64)
}

pub fn zero(edit words: [u64], indexes: [u32]) {
  proved require all_below(indexes, words.size)
  claim every index, word in words {
    word == if indexes.has(index) { 0 } else { (old words)[index] }
  }

  for index in indexes { words[index] = 0 }
}

pub const prefetch_distance = 48

// For a loop over `writes`, whose words are often out of the cache.
pub inline fn prefetch_ahead(words: [u64], writes: [Page], at: Int) {
  ahead = at + prefetch_distance
  if ahead < writes.size { words.prefetch(writes[ahead] / 64) }
}

// Tests one bit at a time. This defines the right answer. `flat_harvest_all` and
// `summary_harvest_all` in scan.stet are proved to give the same list.
pub fn plain_scan(words: [u64]) -> List<Page> {
  require words.size <= max_words
  claim is_ascending(result)
  claim every page: Page { result.has(page) == is_set(words, page) }
  claim never panics

  var pages = List<Page>()
  for page in 0..words.size * 64 {
    invariant every other: Page { pages.has(other) == (other < page and is_set(words, other)) }

    if (words[page / 64] >> (page % 64)) & 1 == 1 { pages.push(Page(page)) }
  }

  pages
}

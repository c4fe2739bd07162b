// The two-level bitmap: one bit for each page, and one summary bit for each word of those. A write
// sets two bits, so that a harvest can skip the empty words.
import ./bitmap { Page, PageCount, is_ascending, is_set, is_whole_groups }
import ./packed { Packed }
import ./scan

pub type Summary { pub readonly words: List<u64>, pub readonly summary: List<u64> }
  claim is_whole_groups(@words)
  tested claim @is_summarized()

pub spec fn Summary.is_summarized(self) -> Bool { scan.summarizes(@summary, @words) }

pub fn Summary.new(page_count: PageCount) -> Summary {
  claim every page: Page { not result.is_dirty(page) }
  claim result.is_summarized()

  words = bitmap.new(page_count)

  // Every harvest reads the whole summary. A copy is in real memory, which new zeros may not be.
  zeros = List.filled(words.size / 64, u64(0))
  Summary { summary: copy zeros, words }
}

pub spec fn Summary.is_dirty(self, page: Page) -> Bool { is_set(@words, page) }

pub fn Summary.mark(edit self, page: Page) {
  claim if (old self).is_summarized() { @is_summarized() }
  claim every other: Page {
    @is_dirty(other) == ((old self).is_dirty(other) or other == page)
  }

  bitmap.set(edit @words, page)
  bitmap.set(edit @summary, page / 64)
}

// Most of a long run of writes go to words that are already dirty, and can leave the summary alone.
// In a short one, a test for that is too hard to predict.
const min_long_writes = 1 << 13

pub simd fn Summary.mark_all(edit self, writes: [Page]) {
  claim if (old self).is_summarized() { @is_summarized() }
  claim every page: Page {
    @is_dirty(page) == ((old self).is_dirty(page) or writes.has(page))
  }

  is_long = writes.size >= min_long_writes
  for at, write in writes {
    bitmap.prefetch_ahead(@words, writes, at)
    if is_long and @words[write / 64] != 0 { bitmap.set(edit @words, write) } else { @mark(write) }
  }
}

pub fn Summary.mark_packed(edit self, pages: Packed) {
  claim if (old self).is_summarized() { @is_summarized() }

  for at, word in pages.words {
    if word == 0 { continue }
    @words[pages.indexes[at]] |= word
    bitmap.set(edit @summary, pages.indexes[at])
  }
}

// A harvest that leaves its pages packed.
pub fn Summary.harvest_packed(edit self) -> List<Packed> {
  scan.take_with_summary(edit @words, edit @summary)
}

// Replaces what `pages` holds with the dirty pages.
pub fn Summary.harvest(edit self, edit pages: List<Page>) {
  tested claim pages == bitmap.plain_scan(old @words)
  tested claim is_ascending(pages)
  tested claim every page: Page { pages.has(page) == (old self).is_dirty(page) }
  tested claim every page: Page {
    @is_dirty(page) == ((old self).is_dirty(page) and not pages.has(page))
  }

  scan.drain_with_summary(edit @words, edit @summary, edit pages)
}

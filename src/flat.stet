// The flat bitmap: one bit for each page. A plain harvest reads all of it, however little is dirty.
import ./bitmap { Page, PageCount, all_fit, is_ascending, is_set, is_whole_groups, words_for }
import ./packed { Packed, listed }
import ./partial_scan
import ./portions { Portion }
import ./scan

pub type Flat { pub readonly words: List<u64> }
  claim is_whole_groups(@words)
  claim every method { @words.size == old @words.size }

pub fn Flat.new(page_count: PageCount) -> Flat {
  claim every page: Page { not result.is_dirty(page) }
  claim result.words.size == words_for(page_count)

  Flat { words: bitmap.new(page_count) }
}

pub fn Flat.of_zeros(take words: List<u64>) -> Flat {
  proved require is_whole_groups(words), scan.is_clear(words)
  claim result.words == words

  Flat { words }
}

pub fn Flat.into_zeros(take self) -> List<u64> {
  proved require every page: Page { not @is_dirty(page) }
  claim result.size == old @words.size and scan.is_clear(result)

  @words
}

pub spec fn Flat.is_dirty(self, page: Page) -> Bool { is_set(@words, page) }

pub fn Flat.mark(edit self, page: Page) {
  proved require page < @words.size * 64
  claim every other: Page {
    @is_dirty(other) == ((old self).is_dirty(other) or other == page)
  }

  bitmap.set(edit @words, page)
}

pub simd fn Flat.mark_all(edit self, writes: [Page]) {
  proved require all_fit(writes, @words.size)
  claim every page: Page {
    @is_dirty(page) == ((old self).is_dirty(page) or writes.has(page))
  }

  for at, write in writes {
    bitmap.prefetch_ahead(@words, writes, at)
    @mark(write)
  }
}

pub fn Flat.mark_packed(edit self, pages: Packed) {
  proved require pages.is_below(@words.size)
  claim every page: Page {
    @is_dirty(page) == ((old self).is_dirty(page) or pages.has(page))
  }

  for at, word in pages.words {
    proof packed.merges_word(@words, old @words, pages, at)
    @words[pages.indexes[at]] |= word
  }
}

pub fn Flat.clear(edit self, dirty_words: [u32]) {
  proved require bitmap.all_below(dirty_words, @words.size)
  proved require every page: Page {
    if @is_dirty(page) { dirty_words.has(page / 64) }
  }

  claim every page: Page { not @is_dirty(page) }

  bitmap.zero(edit @words, dirty_words)
}

pub fn Flat.harvest_all_packed(edit self) -> List<Packed> {
  claim is_ascending(listed(result))
  claim every page: Page { listed(result).has(page) == (old self).is_dirty(page) }
  claim every page: Page { not @is_dirty(page) }
  claim every part in result { part.is_below(@words.size) }

  scan.flat_harvest_all_packed(edit @words)
}

// Replaces what `pages` holds with the dirty pages.
pub fn Flat.harvest_all(edit self, edit pages: List<Page>) {
  claim is_ascending(pages)
  claim every page: Page { pages.has(page) == (old self).is_dirty(page) }
  claim every page: Page {
    @is_dirty(page) == ((old self).is_dirty(page) and not pages.has(page))
  }

  scan.flat_harvest_all(edit @words, edit pages)
}

pub fn Flat.harvest_portion_packed(edit self, portion: Portion) -> List<Packed> {
  proved require portion.last < @words.size * 64
  claim partial_scan.is_taken(listed(result), portion, @words, old @words)
  claim result.size <= bitmap.max_words

  partial_scan.flat_harvest_portion_packed(edit @words, portion)
}

// The two-level bitmap: one bit for each page, and one summary bit for each word of those. A write
// sets two bits, so that a harvest can skip the empty words.
import masks
import ./bitmap { Page, PageCount, all_fit, is_ascending, is_set, is_whole_groups, words_for }
import ./packed { Packed, listed }
import ./partial_scan
import ./portions { Portion }
import ./scan

pub type Summary {
  pub readonly words: List<u64>,
  pub readonly summary: List<u64>,
  dirty_groups: Size = 0,  // so that `is_clean` needn't read the summary
}
  claim is_whole_groups(@words)
  claim scan.summarizes(@summary, @words)
  claim @dirty_groups == @summary.count(mask => mask != 0)
  claim every method { @words.size == old @words.size }

pub fn Summary.new(page_count: PageCount) -> Summary {
  claim every page: Page { not result.is_dirty(page) }
  claim result.words.size == words_for(page_count)

  words = bitmap.new(page_count)
  Summary { summary: List.filled(words.size / 64, u64(0)), words }
}

pub fn Summary.of_zeros(take words: List<u64>, take summary: List<u64>) -> Summary {
  proved require is_whole_groups(words), summary.size * 64 == words.size
  proved require scan.is_clear(words), scan.is_clear(summary)
  claim result.words == words

  Summary { words, summary }
}

// Returns the words and the summary.
pub fn Summary.into_zeros(take self) -> (List<u64>, List<u64>) {
  proved require every page: Page { not @is_dirty(page) }
  claim result.0.size == old @words.size and result.1.size * 64 == result.0.size
  claim scan.is_clear(result.0) and scan.is_clear(result.1)

  (@words, @summary)
}

pub spec fn Summary.is_dirty(self, page: Page) -> Bool { is_set(@words, page) }

pub fn Summary.is_clean(self) -> Bool {
  claim result == every page: Page { not @is_dirty(page) }

  proof if @summary.find_where(mask => mask != 0) is some(group) {
    index = group * 64 + masks.first_set_bit(@summary[group])
    prove has_bit(@summary[group], index % 64) and @words[index] != 0
  } else {
    scan.empty_groups(@summary, @words, 0, @summary.size)
  }

  @dirty_groups == 0
}

pub fn Summary.mark(edit self, page: Page) {
  proved require page < @words.size * 64
  claim every other: Page {
    @is_dirty(other) == ((old self).is_dirty(other) or other == page)
  }

  bitmap.set(edit @words, page)
  @dirty_groups += Int(@summary[page / 4096] == 0)
  bitmap.set(edit @summary, page / 64)
}

// Most of a long run of writes go to words that are already dirty, and can leave the summary alone.
// In a short one, a test for that is too hard to predict.
const min_long_writes = 1 << 13

pub simd fn Summary.mark_all(edit self, writes: [Page]) {
  proved require all_fit(writes, @words.size)
  claim every page: Page {
    @is_dirty(page) == ((old self).is_dirty(page) or writes.has(page))
  }

  is_long = writes.size >= min_long_writes
  for at, write in writes {
    bitmap.prefetch_ahead(@words, writes, at)
    if is_long and @words[write / 64] != 0 { bitmap.set(edit @words, write) } else { @mark(write) }
  }
}

pub fn Summary.mark_packed(edit self, pages: Packed) {
  proved require pages.is_below(@words.size)
  claim every page: Page {
    @is_dirty(page) == ((old self).is_dirty(page) or pages.has(page))
  }

  for at, word in pages.words {
    invariant packed.is_merged(@words, old @words, pages, at)
    invariant scan.summarizes(@summary, @words)
    invariant @dirty_groups == @summary.count(mask => mask != 0)

    if word == 0 { continue }
    @words[pages.indexes[at]] |= word
    @dirty_groups += Int(@summary[pages.indexes[at] / 64] == 0)
    bitmap.set(edit @summary, pages.indexes[at])
  }
}

pub fn Summary.clear(edit self, dirty_words: [u32]) {
  proved require bitmap.all_below(dirty_words, @words.size)
  proved require every page: Page {
    if @is_dirty(page) { dirty_words.has(page / 64) }
  }

  claim every page: Page { not @is_dirty(page) }

  bitmap.zero(edit @words, dirty_words)
  for done, index in dirty_words {
    invariant every group, mask in @summary { mask == 0 or mask == (old @summary)[group] }
    invariant every at in 0..done { @summary[dirty_words[at] / 64] == 0 }

    @summary[index / 64] = 0
  }

  @dirty_groups = 0
  proof scan.no_set_bit(@words)

  // A summary bit that was left would stand for a word that was dirty, and so is in the list.
  prove every group, mask in @summary { mask == 0 } by {
    spec index = group * 64 + masks.first_set_bit(mask)
    prove mask == 0 or (old @words)[index] != 0
    prove mask == 0
      or is_set(old @words, Page(index * 64 + masks.first_set_bit((old @words)[index])))
  }
}

pub fn Summary.harvest_all_packed(edit self) -> List<Packed> {
  claim is_ascending(listed(result))
  claim every page: Page { listed(result).has(page) == (old self).is_dirty(page) }
  claim every page: Page { not @is_dirty(page) }
  claim every part in result { part.is_below(@words.size) }

  @dirty_groups = 0
  scan.summary_harvest_all_packed(edit @words, edit @summary)
}

// Replaces what `pages` holds with the dirty pages.
pub fn Summary.harvest_all(edit self, edit pages: List<Page>) {
  claim pages == bitmap.plain_scan(old @words)
  claim is_ascending(pages)
  claim every page: Page { pages.has(page) == (old self).is_dirty(page) }
  claim every page: Page {
    @is_dirty(page) == ((old self).is_dirty(page) and not pages.has(page))
  }

  @dirty_groups = 0
  scan.summary_harvest_all(edit @words, edit @summary, edit pages)
}

pub fn Summary.harvest_portion_packed(edit self, portion: Portion) -> List<Packed> {
  proved require portion.last < @words.size * 64
  claim partial_scan.is_taken(listed(result), portion, @words, old @words)
  claim result.size <= bitmap.max_words

  partial_scan.summary_harvest_portion_packed(
    edit @words,
    edit @summary,
    edit @dirty_groups,
    portion,
  )
}

// A set of pages, kept as the nonzero words of its bitmap. Where dirty pages have dirty neighbors,
// that takes a small part of the memory that their numbers would.
part proofs/packed

import parallel
import ./bitmap { Page, is_ascending, is_set, max_pages, max_words }
import ./bits { bit_count, has_page, unpacked }
import ./unpack

// `indexes` says where each word belongs in the bitmap. A few words may be zero.
pub type Packed {
  pub readonly indexes: List<u32> = [],
  pub readonly words: List<u64> = [],
  pub readonly page_count: Size = 0,
} where indexes.size == words.size
  claim is_ascending(@indexes) and @is_below(max_words)
  claim @page_count == bit_count(@words)

// Whether it fits in a bitmap of this many words.
pub spec fn Packed.is_below(self, word_count: Int) -> Bool {
  every index in @indexes { index < word_count }
}

pub spec fn Packed.has(self, page: Int) -> Bool { has_page(@indexes, @words, page) }

pub spec fn Packed.pages(self) -> [Int] { unpacked(@indexes, @words) }

pub fn Packed.empty() -> Packed { Packed {} }

pub inline fn Packed.new(take indexes: List<u32>, take words: List<u64>) -> Packed {
  require indexes.size == words.size
  proved require is_ascending(indexes), every index in indexes { index < max_words }
  claim result.indexes == indexes and result.words == words

  Packed { indexes, page_count: words.sum(word => word.count_ones()), words }
}

pub fn Packed.of(pages: [Page]) -> Packed {
  proved require is_ascending(pages)
  claim result.pages() == pages
  claim every index in result.indexes {
    any page in pages { page / 64 == index }
  }

  var count: Size = min(pages.size, 1)
  for at in 1..pages.size {
    invariant count == words_used(pages, min(at, pages.size))

    count += Int(pages[at] / 64 != pages[at - 1] / 64)
  }

  // Where a word ends is hard to predict, so each page stores its word as it stands so far.
  var indexes = List.filled(count, u32(0)), words = List.filled(count, u64(0))
  var last: Size = 0, index = (pages.first() else 0) / 64, word: u64 = 0
  for at, page in pages {
    invariant at > 0 or (last == 0 and word == 0 and index == (pages.first() else 0) / 64)
    invariant at == 0
      or (last == words_used(pages, at) - 1
        and last < count
        and index == pages[at - 1] / 64
        and indexes[last] == index
        and words[last] == word)
    invariant is_packed_so_far(indexes, words, pages, at)

    proof words_used_grows(pages, at + 1, pages.size)
    spec (old_indexes, old_words) = (indexes, words)
    proof next_word(word, page / 64 != index, page % 64)
    is_new = page / 64 != index
    last += Int(is_new)
    index = page / 64
    word = (word & (u64(is_new) -% 1)) | (u64(1) << Int(page % 64))
    indexes[last] = index
    words[last] = word
    proof packs_one_more(old_indexes, old_words, pages, at, word)
  }

  proof packed_in_full(indexes, words, pages)
  Packed { indexes, words, page_count: pages.size }
}

fn Packed.fill(self, edit pages: [Page]) {
  proved require pages.size == @page_count
  claim pages == @pages()

  unpack.fill(@indexes, @words, edit pages)
}

// The pages of each part in turn.
pub spec fn listed(parts: [Packed]) -> [Int] {
  claim every page in result { 0 <= page < max_pages }

  last = parts.last() else return []
  bits.unpacked_ascends(last.indexes, last.words)
  listed(parts[..parts.size - 1]) + last.pages()
}

pub fn count_pages(parts: [Packed]) -> Size {
  proved require listed(parts).size <= max_pages
  claim result == listed(parts).size

  proof counts_parts(parts)
  parts.sum(part => part.page_count)
}

// Where all the parts' words belong in the bitmap.
pub fn word_indexes(parts: [Packed]) -> List<u32> {
  claim every page: Page {
    if listed(parts).has(page) { result.has(page / 64) }
  }

  claim every index in result {
    any part in parts { part.indexes.has(index) }
  }

  var indexes = List<u32>()
  for done, part in parts {
    invariant every page: Page {
      if listed(parts[..done]).has(page) { indexes.has(page / 64) }
    }

    invariant every index in indexes {
      any other in parts { other.indexes.has(index) }
    }

    prove every page: Page { part.pages().has(page) == part.has(page) } by {
      bits.unpacked_has(part.indexes, part.words, page)
    }

    prove listed(parts[..done + 1]) == listed(parts[..done]) + part.pages()
    indexes.extend(part.indexes)
  }

  indexes
}

pub fn last_page(parts: [Packed]) -> Page? {
  claim result == listed(parts).last()

  for index, part in reverse parts {
    invariant listed(parts) == listed(parts[..index])

    if part.last_page() is some(page) { return page }
  }

  none
}

fn Packed.last_page(self) -> Page? {
  claim result == @pages().last()

  for at, word in reverse @words {
    invariant @pages() == unpacked(@indexes[..at], @words[..at])

    prove unpacked(@indexes[..at + 1], @words[..at + 1])
      == unpacked(@indexes[..at], @words[..at])
        + bits.word_pages(@indexes[at], word, word.count_ones())
    proof bits.highest_bit(word)
    if word != 0 { return Page(Int(@indexes[at]) * 64 + word.bit_width() - 1) }
  }

  none
}

// Unpacking a word takes about as long as storing this many pages.
const pages_per_word_of_work = 8
const min_shared_words = 1 << 14

// Replaces what `pages` holds with the pages of each part in turn.
pub fn list_all(parts: [Packed], edit pages: List<Page>) {
  proved require listed(parts).size <= max_pages, parts.size <= 2 * max_words
  claim pages == listed(parts)

  if parts is [only] {
    resize(edit pages, only.page_count)
    return only.fill(edit pages)
  }

  var bounds = List.filled(parts.size + 1, 0)
  for index, part in parts {
    invariant every done in 0..index + 1 { bounds[done] == listed(parts[..done]).size }

    proof place_of_part(parts, index)
    bounds[index + 1] = bounds[index] + part.page_count
  }

  prove every index in 0..parts.size {
    0 <= bounds[index]
      and bounds[index] + parts[index].page_count == bounds[index + 1] <= bounds[parts.size]
  } by {
    place_of_part(parts, index)
  }

  resize(edit pages, bounds[parts.size])

  prove every part in parts { part.words.size <= max_words } by {
    bits.few_enough(part.indexes, max_words)
  }

  if parts.sum(part => part.words.size) + pages.size / pages_per_word_of_work < min_shared_words {
    for index, part in parts {
      proof place_of_part(parts, index)
      part.fill(edit pages[bounds[index]..bounds[index + 1]])
    }
  } else {
    parallel.parts(edit pages, bounds, (index, edit room) => {
      proof place_of_part(parts, index)
      parts[index].fill(edit room)
    })
  }
}

// What the list held doesn't matter. So one that has to grow a lot is replaced, which saves moving
// its items, and leaves its new memory for all the cores to map.
inline fn resize(edit pages: List<Page>, size: Size) {
  claim pages.size == size

  if size - pages.size > 1 << 18 {
    pages = []
    pages = List.filled(size, Page(0))
  }

  pages.grow_to(size, 0)
  pages.truncate(size)
}

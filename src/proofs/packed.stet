part of packed

// How many words the first `count` pages are in.
spec fn words_used(pages: [Page], count: Int) -> Int {
  require count <= pages.size
  claim min(count, 1) <= result <= max(count, 0)

  if count <= 1 { return max(count, 0) }
  words_used(pages, count - 1) + Int(pages[count - 1] / 64 != pages[count - 2] / 64)
}

proof fn words_used_grows(pages: [Page], count: Int, more: Int) {
  require count <= more <= pages.size
  claim words_used(pages, count) <= words_used(pages, more)
}

// The words that are in use have the first `done` pages, and nothing that isn't a page.
spec fn is_packed_so_far(indexes: [u32], words: [u64], pages: [Page], done: Int) -> Bool {
  require 0 <= done <= pages.size

  used = words_used(pages, done)
  used <= indexes.size == words.size
    and is_ascending(indexes[..used])
    and (every at in 0..used { pages[..done].any(page => page / 64 == indexes[at]) })
    and (every at in 0..done { has_page(indexes[..used], words[..used], pages[at]) })
    and every at in 0..used {
      every bit in 0..64 {
        if has_bit(words[at], bit) { pages.has(indexes[at] * 64 + bit) }
      }
    }
}

proof fn next_word(word: u64, is_new: Bool, bit: Int) {
  require 0 <= bit < 64
  claim every other in 0..64 {
    has_bit((word & (u64(is_new) -% 1)) | (u64(1) << bit), other)
      == (other == bit or (not is_new and has_bit(word, other)))
  } by bits
}

// One step of `Packed.of`, which stores `word` for the page at `done`.
proof fn packs_one_more(indexes: [u32], words: [u64], pages: [Page], done: Int, word: u64) {
  require 0 <= done < pages.size, is_ascending(pages), is_packed_so_far(indexes, words, pages, done)

  spec before = words_used(pages, done)
  spec used = words_used(pages, done + 1)

  require used <= words.size, done == 0 or indexes[before - 1] == pages[done - 1] / 64
  require every bit in 0..64 {
    has_bit(word, bit)
      == (bit == pages[done] % 64 or (used == before and has_bit(words[used - 1], bit)))
  }

  spec new_indexes = indexes.with_item_at(used - 1, pages[done] / 64)
  spec new_words = words.with_item_at(used - 1, word)
  claim is_packed_so_far(new_indexes, new_words, pages, done + 1)
}

proof fn packed_in_full(indexes: [u32], words: [u64], pages: [Page]) {
  require is_ascending(pages), is_packed_so_far(indexes, words, pages, pages.size)
  require words.size == words_used(pages, pages.size)
  claim is_ascending(indexes) and unpacked(indexes, words) == pages

  bits.unpacked_ascends(indexes, words)

  prove every page in unpacked(indexes, words) { pages.has(page) } by {
    bits.unpacked_has(indexes, words, page)
  }

  bits.same_pages(unpacked(indexes, words), pages)
}

proof fn counts_parts(parts: [Packed]) {
  claim parts.sum(part => part.page_count) == listed(parts).size

  if parts.size > 0 { counts_parts(parts[..parts.size - 1]) }
}

pub proof fn listed_join(parts: [Packed], more: [Packed]) {
  claim listed(parts + more) == listed(parts) + listed(more)

  if more.size > 0 { listed_join(parts, more[..more.size - 1]) }
}

// Where one part's pages are among them all.
proof fn place_of_part(parts: [Packed], index: Int) {
  require 0 <= index < parts.size

  spec at = listed(parts[..index]).size
  spec count = parts[index].page_count
  claim listed(parts[..index + 1]).size == at + count <= listed(parts).size
  claim every n in at..at + count { listed(parts)[n] == parts[index].pages()[n - at] }

  last = parts.size - 1
  if index < last { place_of_part(parts[..last], index) }
}

// `words` has the bits of `original`, and those of the first `done` words of `pages`.
pub spec fn is_merged(words: [u64], original: [u64], pages: Packed, done: Int) -> Bool {
  words.size == original.size and 0 <= done <= pages.words.size and every page: Page {
    is_set(words, page)
      == (is_set(original, page) or has_page(pages.indexes[..done], pages.words[..done], page))
  }
}

pub proof fn merges_word(words: [u64], original: [u64], pages: Packed, at: Int) {
  require 0 <= at < pages.words.size,
    pages.is_below(words.size),
    is_merged(words, original, pages, at)

  spec index = pages.indexes[at]
  spec merged = words.with_item_at(index, words[index] | pages.words[at])
  claim is_merged(merged, original, pages, at + 1)
  claim if pages.words[at] == 0 { is_merged(words, original, pages, at + 1) }
}

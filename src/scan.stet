// The fast scans. Each finds a bitmap's nonzero words, moves them into a `Packed`, and unpacks that
// into a list. No step has a branch for each word that would be hard to predict.
//
// The flat scan finds the words by reading them all. The summary scan runs the flat scan on the
// summary, whose "pages" are the places of the nonzero words.
part proofs/scan

import masks
import parallel
import cpu/simd512
import ./bitmap { Page, is_ascending, is_set, max_pages, max_words, plain_scan }
import ./bits { bit_count, has_page, unpacked, without_bits, word_pages }
import ./packed { Packed, listed }
import ./unpack

// Whether these are the set bits of the words below `end`, in order.
pub spec fn lists_bits(pages: [Int], words: [u64], end: Int) -> Bool {
  is_ascending(pages)
    and (every page in pages { page < end * 64 and is_set(words, page) })
    and every page in 0..end * 64 {
      if is_set(words, page) { pages.has(page) }
    }
}

pub spec fn is_clear(words: [u64]) -> Bool {
  every word in words { word == 0 }
}

// A large scan is shared among the cores, in parts of this many words.
pub const part_words = 1 << 15

// Other cores have to be woken, and have to fetch the dirty words from this one's cache. That only
// pays with this many words to read in a row, or this many scattered ones.
const min_shared_words = 1 << 16
const min_shared_scattered_words = 1 << 15

// The stages make several lists, which takes longer than a plain loop does for a handful of bits in
// a short bitmap.
inline fn is_short_and_sparse(words: [u64]) -> Bool {
  words.size <= 256 and words.sum(word => word.count_ones()) <= 8
}

// Adds the pages of the word at `index`.
inline fn push_pages(index: Size, word: u64, edit pages: List<Page>) {
  require index < max_words
  claim pages == old pages + word_pages(index, word, word.count_ones())

  var rest = word
  spec var count = 0
  while rest != 0 {
    invariant 0 <= count <= word.count_ones() and rest == without_bits(word, count)
    invariant pages == old pages + word_pages(index, word, count)

    proof bits.bits_left(word, count)
    pages.push(Page(index * 64 + masks.first_set_bit(rest)))
    rest = masks.clear_first_set_bit(rest)
    spec count += 1
  }

  proof bits.bits_left(word, count)
}

// Reads every word.
pub simd fn flat_harvest_all(edit words: [u64], edit pages: List<Page>) {
  require words.size <= max_words
  claim pages == plain_scan(old words)
  claim is_clear(words)

  simd512.enable()
  if is_short_and_sparse(words) {
    flat_harvest_few(edit words, edit pages)
  } else {
    parts = flat_harvest_all_packed(edit words)
    proof bits.few_enough(listed(parts), max_pages)
    packed.list_all(parts, edit pages)
  }

  proof is_the_plain_scan(pages, old words)
}

inline fn flat_harvest_few(edit words: [u64], edit pages: List<Page>) {
  require words.size <= max_words
  claim lists_bits(pages, old words, words.size) and is_clear(words)

  pages.clear()
  var index: Size = 0
  while words[index..].find_where(word => word != 0) is some(skipped) {
    invariant index <= words.size and is_cleared_below(words, old words, index)

    // The list is the plain scan's, as far as this word.
    invariant lists_bits(pages, old words, index)

    proof lists_next_word(pages, old words, index, index + skipped)
    index += skipped
    push_pages(index, replace(edit words[index], 0), edit pages)
    index += 1
  }
}

// The first half of `flat_harvest_all`, which leaves the pages packed.
pub fn flat_harvest_all_packed(edit words: [u64]) -> List<Packed> {
  require words.size <= max_words
  claim lists_bits(listed(result), old words, words.size) and is_clear(words)
  claim result.size <= max_words and every part in result { part.is_below(words.size) }

  if words.size < min_shared_words {
    only = take_nonzero(edit words, 0)
    proof lists_only_part(only, old words)
    return [only]
  }

  var parts = List.filled(words.size.ceil_div(part_words), Packed.empty())
  parallel.each_index(parts.size, part => {
    invariant are_taken(parts, words, old words, part)

    parts[part] = take_nonzero(edit words.chunk_up_to(part, part_words), part * part_words)
  })

  proof lists_parts(parts, old words)
  parts
}

// Each word has a bit in the summary, which is set exactly when that word is nonzero.
pub spec fn summarizes(summary: [u64], words: [u64]) -> Bool {
  summary.size * 64 == words.size and every group in 0..summary.size {
    every index in 0..64 {
      has_bit(summary[group], index) == (words[group * 64 + index] != 0)
    }
  }
}

// Reads the summary, and skips the empty words.
pub simd fn summary_harvest_all(edit words: [u64], edit summary: [u64], edit pages: List<Page>) {
  require words.size <= max_words, summary.size * 64 == words.size
  proved require summarizes(summary, words)
  claim pages == plain_scan(old words)
  claim is_clear(words) and is_clear(summary)

  simd512.enable()
  if is_short_and_sparse(summary) {
    summary_harvest_few(edit words, edit summary, edit pages)
  } else {
    parts = summary_harvest_all_packed(edit words, edit summary)
    proof bits.few_enough(listed(parts), max_pages)
    packed.list_all(parts, edit pages)
  }

  proof is_the_plain_scan(pages, old words)
}

inline fn summary_harvest_few(edit words: [u64], edit summary: [u64], edit pages: List<Page>) {
  require words.size <= max_words, summary.size * 64 == words.size
  proved require summarizes(summary, words)
  claim lists_bits(pages, old words, words.size) and is_clear(words) and is_clear(summary)

  pages.clear()
  var group: Size = 0
  while summary[group..].find_where(word => word != 0) is some(skipped) {
    invariant group <= summary.size and is_cleared_below(summary, old summary, group)
    invariant is_cleared_below(words, old words, group * 64)
    invariant lists_bits(pages, old words, group * 64)

    proof empty_groups(old summary, old words, group, group + skipped)
    group += skipped
    var rest = replace(edit summary[group], 0)
    spec var from = group * 64
    while rest != 0 {
      invariant group * 64 <= from <= group * 64 + 64
      invariant is_cleared_below(words, old words, from) and lists_bits(pages, old words, from)
      invariant every bit in 0..64 {
        has_bit(rest, bit) == (group * 64 + bit >= from and (old words)[group * 64 + bit] != 0)
      }

      index = group * 64 + masks.first_set_bit(rest)
      proof lists_next_word(pages, old words, from, index)
      push_pages(index, replace(edit words[index], 0), edit pages)
      rest = masks.clear_first_set_bit(rest)
      spec from = index + 1
    }

    group += 1
  }

  proof empty_groups(old summary, old words, group, summary.size)
}

// The first half of `summary_harvest_all`, which leaves the pages packed.
pub fn summary_harvest_all_packed(edit words: [u64], edit summary: [u64]) -> List<Packed> {
  require words.size <= max_words, summary.size * 64 == words.size
  proved require summarizes(summary, words)
  claim lists_bits(listed(result), old words, words.size) and is_clear(words) and is_clear(summary)
  claim result.size <= max_words and every part in result { part.is_below(words.size) }

  groups = take_nonzero(edit summary, 0)
  proof summary_marks(groups, old summary, words)
  if groups.page_count < min_shared_scattered_words {
    only = take_marked(edit words, 0, groups.indexes, groups.words)
    proof lists_only_part(only, old words)
    return [only]
  }

  var parts = List.filled(words.size.ceil_div(part_words), Packed.empty())
  parallel.each_index(parts.size, part => {
    invariant are_taken(parts, words, old words, part)

    first = part * part_words
    from = groups.indexes.partition_point(group => group < first / 64)
    to = groups.indexes.partition_point(group => group < (first + part_words) / 64)
    proof marks_part(groups, old words, first, from, to)
    edit part_of_words = words.chunk_up_to(part, part_words)
    prove part_of_words == part_of(old words, part)
    parts[part] =
      take_marked(edit part_of_words, first, groups.indexes[from..to], groups.words[from..to])
  })

  proof lists_parts(parts, old words)
  parts
}

// Empties `words`, which is the part of a bitmap that begins at word `first`.
simd fn take_nonzero(edit words: [u64], first: Size) -> Packed {
  require first + words.size <= max_words
  proved require first % 64 == 0
  claim holds_words(result, old words, first) and is_clear(words)

  // Each group goes into the list, and only stays there if it's dirty.
  simd512.enable()
  var groups = List.filled(words.size / 64 + 1, u32(0)), count: Size = 0
  for group in 0..words.size / 64 {
    invariant count <= group and is_ascending(groups[..count])
    invariant every at in 0..count { first / 64 <= groups[at] < first / 64 + group }
    invariant every index in 0..group * 64 {
      words[index] == 0 or any at in 0..count { groups[at] == first / 64 + index / 64 }
    }

    groups[count] = u32(first / 64 + group)
    count += Int(has_nonzero(words[group * 64..group * 64 + 64]))
  }

  var nonzero = List.filled(count + 1, u64(0))
  for at, group in groups[..count] {
    invariant nonzero[count] == 0
    invariant every done in 0..at { is_mask(nonzero[done], words, groups[done] * 64 - first) }

    start = Int(group) * 64 - first
    nonzero[at] = nonzero_mask(words[start..start + 64])
  }

  // A summary needn't end on a whole group.
  spec tail = words.size / 64 * 64
  for index, word in words.last_items(words.size % 64) {
    invariant every bit in 0..64 {
      has_bit(nonzero[count], bit) == (bit < index and words[tail + bit] != 0)
    }

    nonzero[count] |= u64(word != 0) << index
  }

  groups[count] = u32((first + words.size) / 64)
  proof masks_mark(groups, nonzero, count, words, first)
  count += Int(nonzero[count] != 0)

  take_marked(edit words, first, groups[..count], nonzero[..count])
}

pub inline fn has_nonzero(block: [u64]) -> Bool {
  require block.size == 64
  claim result or is_clear(block)

  var merged = [u64(0); 8]
  for line in 0..8 {
    invariant every index in 0..8 * line { block[index] == 0 or merged[index % 8] != 0 }

    for k in 0..8 { merged[k] |= block[8 * line + k] }
  }

  unpack.lanes_where(k => merged[k] != 0) != 0
}

// This takes half the instructions that `masks.bitmask_x64` does on words.
pub inline fn nonzero_mask(block: [u64]) -> u64 {
  require block.size == 64

  claim every index in 0..64 { has_bit(result, index) == (block[index] != 0) }

  var lanes = [u64(0); 8], mask: u64 = 0
  for line in 0..8 {
    for k in 0..8 {
      invariant are_lane_masks(lanes, block, 8 * line + k)

      lanes[k] |= if block[8 * line + k] != 0 { u64(1) << (8 * line + k) } else { 0 }
    }
  }

  for k in 0..8 {
    invariant every index in 0..64 {
      has_bit(mask, index) == (index % 8 < k and block[index] != 0)
    }

    mask |= lanes[k]
  }

  mask
}

// The same, given the groups that are dirty, and a mask of each one's nonzero words.
simd fn take_marked(edit words: [u64], first: Size, groups: [u32], nonzero: [u64]) -> Packed {
  require first + words.size <= max_words
  proved require marks(groups, nonzero, words, first)
  claim holds_words(result, old words, first) and is_clear(words)

  simd512.enable()
  proof marked_indexes(groups, nonzero, words, first)
  word_count = nonzero.sum(mask => mask.count_ones())
  var indexes = List<u32>(), taken = List<u64>()
  if 8 * word_count > 7 * words.size {
    // With so few empty words, it's quicker to take them too.
    indexes = List.filled_by(words.size, index => u32(first + index))
    taken = copy words
    words.fill(0)
    prove every index in 0..words.size { indexes[index] == first + index }
  } else {
    indexes = List.filled(word_count, u32(0))
    unpack.fill(groups, nonzero, edit indexes)
    taken.reserve(word_count)
    for done, index in indexes {
      invariant taken.size == done
      invariant every at in 0..done { taken[at] == (old words)[indexes[at] - first] }
      invariant every at in done..indexes.size {
        words[indexes[at] - first] == (old words)[indexes[at] - first]
      }

      invariant every at in 0..done { words[indexes[at] - first] == 0 }
      invariant every at in 0..words.size { words[at] == 0 or words[at] == (old words)[at] }

      taken.push(replace(edit words[index - first], 0))
    }
  }

  Packed(indexes, taken)
}

// The fast scans. Each finds a bitmap's nonzero words, moves them into a `Packed`, and unpacks that
// into a list. No step has a branch for each word that would be hard to predict.
//
// The flat scan finds the words by reading them all. The summary scan runs the flat scan on the
// summary, whose "pages" are the places of the nonzero words.
import masks
import parallel
import cpu/simd512
import ./bitmap { Page, max_words, plain_scan }
import ./packed { Packed }
import ./unpack

// A large scan is shared among the cores, in parts of this many words.
const part_words = 1 << 15

// Other cores have to be woken, and have to fetch the dirty words from this one's cache. That only
// pays with this many words to read in a row, or this many scattered ones.
const min_shared_words = 1 << 16
const min_shared_scattered_words = 1 << 15

// The stages make several lists, which takes longer than a plain loop does for a handful of bits in
// a short bitmap.
inline fn is_short_and_sparse(words: [u64]) -> Bool {
  words.size <= 256 and words.sum(word => word.count_ones()) <= 8
}

// Calls `found` for each set bit, and clears it. `first` is the place of `words` in its bitmap.
inline fn drain_bits(edit words: [u64], first: Size, found: fn(Int)) {
  var index: Size = 0
  while words[index..].find_where(word => word != 0) is some(skipped) {
    index += skipped
    var rest = replace(edit words[index], 0)
    while rest != 0 {
      found((first + index) * 64 + masks.first_set_bit(rest))
      rest = masks.clear_first_set_bit(rest)
    }

    index += 1
  }
}

// Reads every word.
pub simd fn drain_flat(edit words: [u64], edit pages: List<Page>) {
  require words.size <= max_words
  tested claim pages == plain_scan(old words)
  tested claim every word in words { word == 0 }

  simd512.enable()
  if not is_short_and_sparse(words) { return packed.list_all(take_flat(edit words), edit pages) }
  pages.clear()
  drain_bits(edit words, 0, page => pages.push(Page(page)))
}

// The first half of `drain_flat`, which leaves the pages packed.
pub fn take_flat(edit words: [u64]) -> List<Packed> {
  if words.size < min_shared_words { return [take_nonzero(edit words, 0)] }

  var parts = List.filled(words.size.ceil_div(part_words), Packed.empty())
  parallel.each_index(parts.size, part => {
    parts[part] = take_nonzero(edit words.chunk_up_to(part, part_words), part * part_words)
  })

  parts
}

// Each word has a bit in the summary, which is set exactly when that word is nonzero.
pub spec fn summarizes(summary: [u64], words: [u64]) -> Bool {
  summary.size * 64 == words.size and every group in 0..summary.size {
    every index in 0..64 {
      has_bit(summary[group], index) == (words[group * 64 + index] != 0)
    }
  }
}

// Reads the summary, and skips the empty words.
pub simd fn drain_with_summary(edit words: [u64], edit summary: [u64], edit pages: List<Page>) {
  require words.size <= max_words, summary.size * 64 == words.size
  tested claim if summarizes(old summary, old words) { pages == plain_scan(old words) }
  tested claim if summarizes(old summary, old words) {
    every word in words { word == 0 }
  }

  tested claim every word in summary { word == 0 }

  simd512.enable()
  if not is_short_and_sparse(summary) {
    return packed.list_all(take_with_summary(edit words, edit summary), edit pages)
  }

  pages.clear()
  drain_bits(edit summary, 0, index => {
    drain_bits(edit words[index..index + 1], index, page => pages.push(Page(page)))
  })
}

// The first half of `drain_with_summary`, which leaves the pages packed.
pub fn take_with_summary(edit words: [u64], edit summary: [u64]) -> List<Packed> {
  groups = take_nonzero(edit summary, 0)
  if groups.page_count < min_shared_scattered_words {
    return [take_marked(edit words, 0, groups.indexes, groups.words)]
  }

  var parts = List.filled(words.size.ceil_div(part_words), Packed.empty())
  parallel.each_index(parts.size, part => {
    first = part * part_words
    from = groups.indexes.partition_point(group => group < first / 64)
    to = groups.indexes.partition_point(group => group < (first + part_words) / 64)
    edit part_of_words = words.chunk_up_to(part, part_words)
    parts[part] =
      take_marked(edit part_of_words, first, groups.indexes[from..to], groups.words[from..to])
  })

  parts
}

// Empties `words`, which is the part of a bitmap that begins at word `first`.
simd fn take_nonzero(edit words: [u64], first: Size) -> Packed {
  require first + words.size <= max_words

  // Each group goes into the list, and only stays there if it's dirty.
  simd512.enable()
  var groups = List.filled(words.size / 64 + 1, u32(0)), count: Size = 0
  for group in 0..words.size / 64 {
    groups[count] = u32(first / 64 + group)
    count += Int(has_nonzero(words[group * 64..group * 64 + 64]))
  }

  var nonzero = List.filled(count + 1, u64(0))
  for at, group in groups[..count] {
    start = Int(group) * 64 - first
    nonzero[at] = nonzero_mask(words[start..start + 64])
  }

  // A summary needn't end on a whole group.
  for index, word in words.last_items(words.size % 64) { nonzero[count] |= u64(word != 0) << index }
  groups[count] = u32((first + words.size) / 64)
  count += Int(nonzero[count] != 0)

  take_marked(edit words, first, groups[..count], nonzero[..count])
}

inline fn has_nonzero(block: [u64]) -> Bool {
  require block.size == 64

  var merged = [u64(0); 8]
  for line in 0..8 {
    for k in 0..8 { merged[k] |= block[8 * line + k] }
  }

  unpack.lanes_where(k => merged[k] != 0) != 0
}

// This takes half the instructions that `masks.bitmask_x64` does on words.
inline fn nonzero_mask(block: [u64]) -> u64 {
  require block.size == 64

  var bits = [u64(0); 8], mask: u64 = 0
  for line in 0..8 {
    for k in 0..8 {
      bits[k] |= if block[8 * line + k] != 0 { u64(1) << (8 * line + k) } else { 0 }
    }
  }

  for k in 0..8 { mask |= bits[k] }
  mask
}

// The same, given the groups that are dirty, and a mask of each one's nonzero words.
simd fn take_marked(edit words: [u64], first: Size, groups: [u32], nonzero: [u64]) -> Packed {
  require first + words.size <= max_words

  simd512.enable()
  word_count = nonzero.sum(mask => mask.count_ones())
  var indexes = List<u32>(), taken = List<u64>()
  if 8 * word_count > 7 * words.size {
    // With so few empty words, it's quicker to take them too.
    indexes = List.filled_by(words.size, index => u32(first + index))
    taken = copy words
    words.fill(0)
  } else {
    indexes = List.filled(word_count, u32(0))
    unpack.fill(groups, nonzero, edit indexes)
    taken = indexes.map(index => replace(edit words[index - first], 0))
  }

  Packed(indexes, taken)
}

part of scan

// The words below `end` have been cleared, and the rest haven't been touched.
spec fn is_cleared_below(words: [u64], original: [u64], end: Int) -> Bool {
  words.size == original.size and every index in 0..words.size {
    words[index] == if index < end { 0 } else { original[index] }
  }
}

proof fn is_the_plain_scan(pages: [Page], words: [u64]) {
  require words.size <= max_words, lists_bits(pages, words, words.size)
  claim pages == plain_scan(words)

  bits.same_pages(pages, plain_scan(words))
}

proof fn lists_next_word(pages: [Int], words: [u64], from: Int, next: Int) {
  require 0 <= from <= next < words.size, lists_bits(pages, words, from)
  require every index in from..next { words[index] == 0 }

  spec more = word_pages(next, words[next], words[next].count_ones())
  claim lists_bits(pages + more, words, next + 1)

  bits.word_pages_are_its_bits(next, words[next], words[next].count_ones())
  prove every page in next * 64..next * 64 + 64 { more.has(page) == is_set(words, page) } by {
    bits.word_has(next, words[next], page)
  }
}

pub proof fn no_set_bit(words: [u64]) {
  require words.size <= max_words, every page: Page { not is_set(words, page) }
  claim is_clear(words)
}

pub proof fn empty_groups(summary: [u64], words: [u64], from: Int, to: Int) {
  require summarizes(summary, words), 0 <= from <= to <= summary.size
  require every group in from..to { summary[group] == 0 }
  claim every index in from * 64..to * 64 { words[index] == 0 } by {
    prove not has_bit(summary[index / 64], index % 64)
  }
}

// `part` has just the set bits of `words`, which begin at word `first` of their bitmap.
spec fn holds_words(part: Packed, words: [u64], first: Int) -> Bool {
  (every at, index in part.indexes {
    first <= index < first + words.size and part.words[at] == words[index - first]
  }) and every index in 0..words.size { words[index] == 0 or part.indexes.has(first + index) }
}

proof fn lists_next_part(pages: [Int], part: Packed, words: [u64], from: Int, to: Int) {
  require 0 <= from <= to <= words.size, lists_bits(pages, words, from)
  require holds_words(part, words[from..to], from)
  claim lists_bits(pages + part.pages(), words, to) and part.is_below(to)

  bits.unpacked_ascends(part.indexes, part.words)
  prove every page in part.pages() { from * 64 <= page < to * 64 and is_set(words, page) } by {
    bits.unpacked_has(part.indexes, part.words, page)
  }

  prove every page in from * 64..to * 64 {
    if is_set(words, page) { part.pages().has(page) }
  } by {
    prove part.has(page)
  }
}

proof fn lists_only_part(part: Packed, words: [u64]) {
  require holds_words(part, words, 0)
  claim lists_bits(listed([part]), words, words.size) and part.is_below(words.size)

  lists_next_part([], part, words, 0, words.size)
}

spec fn part_of(words: [u64], part: Int) -> [u64] {
  require 0 <= part * part_words <= words.size

  words[part * part_words..min((part + 1) * part_words, words.size)]
}

spec fn hold_parts(parts: [Packed], words: [u64], count: Int) -> Bool {
  0 <= count <= parts.size and (count - 1) * part_words <= words.size and every part in 0..count {
    holds_words(parts[part], part_of(words, part), part * part_words)
  }
}

// The first `count` parts have been moved out of the bitmap.
spec fn are_taken(parts: [Packed], words: [u64], original: [u64], count: Int) -> Bool {
  is_cleared_below(words, original, count * part_words) and hold_parts(parts, original, count)
}

proof fn lists_parts(parts: [Packed], words: [u64]) {
  require hold_parts(parts, words, parts.size)
  claim lists_bits(listed(parts), words, min(parts.size * part_words, words.size))
  claim every part in parts { part.is_below(words.size) }

  if parts.size > 0 {
    last = parts.size - 1
    lists_parts(parts[..last], words)
    end = min(parts.size * part_words, words.size)
    lists_next_part(listed(parts[..last]), parts[last], words, last * part_words, end)
  }
}

// The masks have a bit for each nonzero word, and none for a word that isn't there.
spec fn marks(groups: [u32], nonzero: [u64], words: [u64], first: Int) -> Bool {
  groups.size == nonzero.size
    and is_ascending(groups)
    and (every at, group in groups {
      group < max_words and every bit in 0..64 {
        if has_bit(nonzero[at], bit) { first <= group * 64 + bit < first + words.size }
      }
    })
    and every index in 0..words.size {
      words[index] == 0 or has_page(groups, nonzero, first + index)
    }
}

proof fn marked_indexes(groups: [u32], nonzero: [u64], words: [u64], first: Int) {
  require first >= 0, marks(groups, nonzero, words, first)

  spec indexes = unpacked(groups, nonzero)
  claim is_ascending(indexes) and bit_count(nonzero) <= first + words.size
  claim every index in indexes { first <= index < first + words.size }

  claim every index in 0..words.size { words[index] == 0 or indexes.has(first + index) }

  bits.unpacked_ascends(groups, nonzero)
  prove every index in indexes { first <= index < first + words.size } by {
    bits.unpacked_has(groups, nonzero, index)
  }

  bits.few_enough(indexes, first + words.size)
}

proof fn summary_marks(groups: Packed, summary: [u64], words: [u64]) {
  require summarizes(summary, words), holds_words(groups, summary, 0)
  claim marks(groups.indexes, groups.words, words, 0)

  prove every index in 0..words.size { words[index] == 0 or groups.has(index) } by {
    if words[index] != 0 { prove has_bit(summary[index / 64], index % 64) }
  }
}

// The masks of the groups from `from` to `to` are those for the part that begins at word `first`.
proof fn marks_part(groups: Packed, words: [u64], first: Int, from: Int, to: Int) {
  require marks(groups.indexes, groups.words, words, 0), 0 <= first <= words.size, first % 64 == 0
  require 0 <= from <= groups.indexes.size, 0 <= to <= groups.indexes.size
  require every at, group in groups.indexes { (at < from) == (group < first / 64) }
  require every at, group in groups.indexes { (at < to) == (group < (first + part_words) / 64) }

  spec part = words[first..min(first + part_words, words.size)]
  claim from <= to and marks(groups.indexes[from..to], groups.words[from..to], part, first)
}

// `mask` has a bit for each nonzero word among the 64 from `start` on.
spec fn is_mask(mask: u64, words: [u64], start: Int) -> Bool {
  start >= 0 and every bit in 0..64 {
    has_bit(mask, bit) == (start + bit < words.size and words[start + bit] != 0)
  }
}

// What `take_nonzero` has found: `count` whole groups, and then the words that are left over.
proof fn masks_mark(groups: [u32], nonzero: [u64], count: Int, words: [u64], first: Int) {
  require first >= 0, first % 64 == 0, first + words.size <= max_words
  require 0 <= count < groups.size, count < nonzero.size, is_ascending(groups[..count])
  require groups[count] == (first + words.size) / 64,
    every at in 0..count { groups[at] < groups[count] }
  require every at in 0..count + 1 { is_mask(nonzero[at], words, groups[at] * 64 - first) }
  require every index in 0..words.size / 64 * 64 {
    words[index] == 0 or any at in 0..count { groups[at] == first / 64 + index / 64 }
  }

  spec used = count + Int(nonzero[count] != 0)
  claim marks(groups[..used], nonzero[..used], words, first)
}

// Lane k has the bits for words k, k + 8 and so on, as far as `end`.
spec fn are_lane_masks(lanes: [u64; 8], block: [u64], end: Int) -> Bool {
  block.size == 64 and every k in 0..8 {
    every index in 0..64 {
      has_bit(lanes[k], index) == (index % 8 == k and index < end and block[index] != 0)
    }
  }
}

part of unpack

// The pages of the first `done` words have been stored, and there are `at` of them.
spec fn is_filled(pages: [Page], at: Int, indexes: [u32], words: [u64], done: Int) -> Bool {
  indexes.size == words.size
    and 0 <= done <= words.size
    and at == bit_count(words[..done])
    and 0 <= at <= pages.size == bit_count(words)
    and every n in 0..at { pages[n] == unpacked(indexes, words)[n] }
}

proof fn or_adds(first: u32, offset: u32) {
  require first % 8 == 0, offset < 8
  claim first | offset == first + offset by bits
}

proof fn last_page_of(index: u32) {
  require index < max_words
  claim (index * 64) | 63 == index * 64 + 63 by bits
}

proof fn lowest_bit_is_first(word: u64) {
  claim word ^ lowest_bit(word) == masks.clear_first_set_bit(word) by bits
  claim (lowest_bit(word) == 0) == (word == 0) by bits
  claim if word != 0 {
    lowest_bit(word).leading_zeros() == 63 - masks.first_set_bit(word)
  } by bits
}

spec fn is_pair(word: u64, has_two: Bool) -> Bool { word.count_ones() == 1 + Int(has_two) }

proof fn pair_of_bits(word: u64) {
  spec low = lowest_bit(word)
  spec high = word ^ low
  claim if low != 0 and high & (high -% 1) == 0 {
    is_pair(word, high != 0)
      and low.leading_zeros() == 63 - nth_bit(word, 0)
      and (high == 0 or high.leading_zeros() == 63 - nth_bit(word, 1))
  }

  lowest_bit_is_first(word)
  lowest_bit_is_first(high)
  bits.counting_bits(word)
  bits.counting_bits(high)
  prove if high & (high -% 1) == 0 { lowest_bit(high) == high } by bits
}

proof fn ends_of_word(word: u64) {
  claim if 1 <= word.count_ones() <= 2 {
    masks.first_set_bit(word) == nth_bit(word, 0) < 64
      and 0 <= 63 - word.leading_zeros() == nth_bit(word, word.count_ones() - 1)
  }

  rest = masks.clear_first_set_bit(word)
  bits.counting_bits(word)
  bits.counting_bits(rest)
  bits.counting_bits(masks.clear_first_set_bit(rest))
  prove if word != 0 and rest == 0 {
    63 - word.leading_zeros() == masks.first_set_bit(word)
  } by bits

  prove if rest != 0 and masks.clear_first_set_bit(rest) == 0 {
    63 - word.leading_zeros() == masks.first_set_bit(rest)
  } by bits
}

const is_pair_table_right: Bool = orders_pairs(pair_orders)

fn orders_pairs(orders: [[Slot; 16]]) -> Bool {
  orders.size == 256 and every has_two in 0..256 {
    every k in 0..8 {
      orders[has_two][k + rank(u8(has_two), k)] == k
        and ((has_two >> k) & 1 == 0 or orders[has_two][k + rank(u8(has_two), k) + 1] == 8 + k)
    }
  }
}

proof fn order_of_pair(has_two: u8, k: Int) {
  require 0 <= k < 8
  claim 0 <= rank(has_two, k) <= k
  claim pair_orders[has_two][k + rank(has_two, k)] == k
  claim if has_bit(has_two, k) { pair_orders[has_two][k + rank(has_two, k) + 1] == 8 + k }

  prove is_pair_table_right

  bits.rank_grows(has_two, k)
}

// The row that `fill_pairs` makes of eight words begins with the pages of the first `done`.
proof fn row_of_pairs(
  indexes: [u32],
  words: [u64],
  start: Int,
  has_two: u8,
  found: [Page; 16],
  row: [Page; 16],
  done: Int,
) {
  require indexes.size == words.size, 0 <= start, start + 8 <= words.size, 0 <= done <= 8
  require every slot in 0..16 { row[slot] == found[pair_orders[has_two][slot]] }
  require every k in 0..8 { is_pair(words[start + k], has_bit(has_two, k)) }
  require every k in 0..8 {
    found[k] == indexes[start + k] * 64 + nth_bit(words[start + k], 0)
  }

  require every k in 0..8 {
    if has_bit(has_two, k) {
      found[8 + k] == indexes[start + k] * 64 + nth_bit(words[start + k], 1)
    }
  }

  spec at = bit_count(words[..start])
  spec count = done + rank(has_two, done)
  claim 0 <= at and 0 <= count <= 2 * done and rank(has_two, 8) == has_two.count_ones()
  claim bit_count(words[..start + done]) == at + count <= bit_count(words)
  claim every n in at..at + count { row[n - at] == unpacked(indexes, words)[n] }

  decreases done

  k = max(done - 1, 0)
  bits.rank_grows(has_two, k)
  bits.place_of_word(indexes, words, start + k)
  if done > 0 {
    row_of_pairs(indexes, words, start, has_two, found, row, k)
    order_of_pair(has_two, k)
    slot = k + rank(has_two, k)
    prove row[slot] == unpacked(indexes, words)[at + slot]
    prove if has_bit(has_two, k) { row[slot + 1] == unpacked(indexes, words)[at + slot + 1] }
  }
}

// How far a word's set bit number `n` is from its top, if it has that many.
spec fn is_distance(distance: Int, word: u64, n: Int) -> Bool {
  nth_bit(word, n) == 64 or distance == 63 - nth_bit(word, n)
}

// The first `done` words each have eight bytes, which are for `count` of its bits from `first` on.
spec fn has_distances(bytes: [u8], words: [u64], done: Int, first: Int, count: Int) -> Bool {
  done <= words.size and 8 * done <= bytes.size and count <= 8 and every k in 0..done {
    every slot in 0..count { is_distance(bytes[8 * k + slot], words[k], first + slot) }
  }
}

proof fn byte_goes_in(bytes: u64, slot: Int, byte: u64) {
  require 0 <= slot < 8, byte < 256, byte_of(bytes, slot) == 0
  claim every n in 0..8 {
    byte_of(bytes | (byte << (8 * slot)), n) == if n == slot { byte } else { byte_of(bytes, n) }
  } by bits
}

spec fn is_run(word: u64) -> Bool { (word +% lowest_bit(word)) & word == 0 }

proof fn rest_of_run(word: u64) {
  require is_run(word)

  spec rest = masks.clear_first_set_bit(word)
  claim is_run(rest) by bits
  claim if rest != 0 { masks.first_set_bit(rest) == masks.first_set_bit(word) + 1 } by bits
}

proof fn bits_of_run(word: u64, count: Int) {
  require is_run(word), 0 <= count <= word.count_ones()
  claim is_run(without_bits(word, count))
  claim every n in 0..count { nth_bit(word, n) == masks.first_set_bit(word) + n < 64 }
  claim if count < word.count_ones() { nth_bit(word, count) == masks.first_set_bit(word) + count }

  bits.bits_left(word, count)
  if count > 0 {
    bits_of_run(word, count - 1)
    rest_of_run(without_bits(word, count - 1))
  }
}

// The build works this out, so the proof needn't follow the code that fills the table.
const is_byte_table_right: Bool = lists_set_bits(set_bits_of_byte)

// Each row is its byte's lowest bit, and then the row for the rest.
fn lists_set_bits(rows: [[BitInByte; 8]]) -> Bool {
  rows.size == 256 and every byte in 1..256 {
    rows[byte][0] == byte.trailing_zeros()
      and every slot in 1..8 { rows[byte][slot] == rows[byte & (byte - 1)][slot - 1] }
  }
}

proof fn row_of_byte(byte: u8, slot: Int) {
  require 0 <= slot < byte.count_ones()
  claim set_bits_of_byte[byte][slot] == nth_bit(byte, slot)
  decreases slot

  prove is_byte_table_right
  prove byte != 0 and byte.count_ones() <= 8 by bits
  prove Int(byte).trailing_zeros() == masks.first_set_bit(byte) by bits

  if slot > 0 {
    rest = byte & (byte - 1)
    prove rest.count_ones() == byte.count_ones() - 1 by bits
    prove rest == masks.clear_first_set_bit(byte) by bits
    prove set_bits_of_byte[byte][slot] == set_bits_of_byte[rest][slot - 1]
    row_of_byte(rest, slot - 1)
    bits.without_more(byte, 1, slot - 1)
  }
}

// The word without its lowest `position` bytes.
spec fn from_byte(word: u64, position: Int) -> u64 {
  require 0 <= position <= 8

  if position == 8 { 0 } else { (word >> (8 * position)) <<% (8 * position) }
}

// A word that's empty below a byte has that byte's bits first.
proof fn byte_comes_first(high: u64, byte: u64, shift: Int, count: Int) {
  require 0 <= shift <= 56, byte < 256, 0 <= count <= byte.count_ones()
  require (high >> shift) & 255 == 0, (high >> shift) <<% shift == high

  spec word = high | (byte <<% shift)
  claim without_bits(byte, count) < 256
  claim without_bits(word, count) == high | (without_bits(byte, count) <<% shift)
  claim every n in 0..count { nth_bit(word, n) == shift + nth_bit(byte, n) < 64 }

  if count > 0 {
    byte_comes_first(high, byte, shift, count - 1)
    bits.bits_left(byte, count - 1)
    lowest_is_in_byte(high, without_bits(byte, count - 1), shift)
  }
}

proof fn lowest_is_in_byte(high: u64, byte: u64, shift: Int) {
  require 0 <= shift <= 56, 0 < byte < 256
  require (high >> shift) & 255 == 0, (high >> shift) <<% shift == high

  spec word = high | (byte <<% shift)
  claim masks.first_set_bit(byte) < 8 by bits
  claim masks.first_set_bit(word) == shift + masks.first_set_bit(byte) by bits
  claim masks.clear_first_set_bit(word)
    == high | (masks.clear_first_set_bit(byte) <<% shift) by bits
}

// One step of `fill_word`, which has done `at` bits before the byte at `position`.
proof fn bits_of_byte(word: u64, position: Int, at: Int) {
  require 0 <= position < 8, 0 <= at <= word.count_ones()
  require without_bits(word, at) == from_byte(word, position)

  spec byte = u8.wrap(word >> (8 * position))
  claim at + byte.count_ones() <= word.count_ones()
  claim without_bits(word, at + byte.count_ones()) == from_byte(word, position + 1)
  claim every n in at..at + byte.count_ones() {
    nth_bit(word, n) == 8 * position + set_bits_of_byte[byte][n - at]
  }

  high = from_byte(word, position + 1)
  shift = 8 * position
  count = byte.count_ones()
  prove u64(byte).count_ones() == count by bits
  prove from_byte(word, position) == high | (u64(byte) <<% shift) by bits
  byte_comes_first(high, byte, shift, count)
  bits.bits_left(byte, count)
  bits.bits_left(word, at)
  if count > 0 {
    bits.bits_left(from_byte(word, position), min(count - 1, word.count_ones() - at))
  }

  bits.without_more(word, at, count)
  prove every n in at..at + count {
    nth_bit(word, n) == 8 * position + set_bits_of_byte[byte][n - at]
  } by {
    bits.without_more(word, at, n - at)
    row_of_byte(byte, n - at)
  }
}

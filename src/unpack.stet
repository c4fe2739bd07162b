// Turns the words of a bitmap into page numbers, which is most of the work of a dense harvest.
//
// A loop that stops at a word's last set bit mispredicts a branch on nearly every word. So this
// code stores a whole row of pages at a time, and the next row covers those that weren't real. Only
// those can wrap: a word that has run out of bits has 64 leading zeros.
part proofs/unpack

import masks
import cpu/simd512
import ./bitmap { Page, max_words }
import ./bits { bit_count, nth_bit, rank, unpacked, without_bits }

type WordIndex = u32 where it < max_words

// Fills `pages`, which must have a place for each set bit. `indexes` says where each of the words
// is in its bitmap.
pub simd fn fill(indexes: [u32], words: [u64], edit pages: [Page]) {
  require indexes.size == words.size
  proved require pages.size == bit_count(words), every index in indexes { index < max_words }
  claim pages == unpacked(indexes, words)

  // Chooses the shortest row that's nearly always long enough.
  simd512.enable()
  bits_in_16_words = 16 * pages.size / max(words.size, 1)
  if words.size < 4 or bits_in_16_words > 180 {
    var at: Size = 0
    for position, word in words {
      invariant is_filled(pages, at, indexes, words, position)

      proof bits.place_of_word(indexes, words, position)
      fill_word(indexes[position], word, edit pages[at..])
      at += word.count_ones()
    }
  } else if bits_in_16_words <= 19 {
    fill_pairs(indexes, words, edit pages)
  } else if bits_in_16_words <= 28 {
    fill_rows<4>(indexes, words, edit pages)
  } else if bits_in_16_words <= 72 {
    fill_rows<8>(indexes, words, edit pages)
  } else {
    fill_rows<16>(indexes, words, edit pages)
  }
}

inline fn lowest_bit(word: u64) -> u64 { word & (0 -% word) }

// For words that nearly all have one bit or two. One row does for eight of them.
simd fn fill_pairs(indexes: [u32], words: [u64], edit pages: [Page]) {
  require indexes.size == words.size
  proved require pages.size == bit_count(words), every index in indexes { index < max_words }
  claim pages == unpacked(indexes, words)

  simd512.enable()
  orders = pair_orders[..256]
  var at: Size = 0
  for start in 0..words.size by 8 {
    invariant is_filled(pages, at, indexes, words, min(start, words.size))

    if start + 8 <= words.size and at + 16 <= pages.size {
      eight = words[start..start + 8]
      eight_indexes = indexes[start..start + 8]
      var low = [u64(0); 8], high = [u64(0); 8], last = [Page(0); 8], found = [Page(0); 16]
      for k in 0..8 { low[k] = lowest_bit(eight[k]) }
      for k in 0..8 { high[k] = eight[k] ^ low[k] }
      for k in 0..8 { last[k] = (eight_indexes[k] * 64) | 63 }
      for k in 0..8 { found[k] = last[k] -% Page(low[k].leading_zeros()) }
      for k in 0..8 { found[8 + k] = last[k] -% Page(high[k].leading_zeros()) }

      has_two = lanes_where(k => high[k] != 0)
      if lanes_where(k => low[k] == 0) | lanes_where(k => high[k] & (high[k] -% 1) != 0) == 0 {
        order = orders[has_two]
        var row = [Page(0); 16]
        for slot in 0..16 { row[slot] = found[order[slot]] }
        prove every k in 0..8 { is_pair(eight[k], has_bit(has_two, k)) } by {
          pair_of_bits(eight[k])
        }

        prove every k in 0..8 {
          found[k] == indexes[start + k] * 64 + nth_bit(words[start + k], 0)
        } by {
          pair_of_bits(eight[k])
          last_page_of(eight_indexes[k])
        }

        prove every k in 0..8 {
          if has_bit(has_two, k) {
            found[8 + k] == indexes[start + k] * 64 + nth_bit(words[start + k], 1)
          }
        } by {
          pair_of_bits(eight[k])
          last_page_of(eight_indexes[k])
        }

        proof row_of_pairs(indexes, words, start, has_two, found, row, 8)
        pages[at..at + 16].copy_from(row)
        at += 8 + has_two.count_ones()
        continue
      }
    }

    for position in start..min(start + 8, words.size) {
      invariant is_filled(pages, at, indexes, words, position)

      word = words[position]
      proof bits.place_of_word(indexes, words, position)
      proof ends_of_word(word)
      count = word.count_ones()
      if 1 <= count <= 2 {
        first = indexes[position] * 64
        pages[at] = first + Page(masks.first_set_bit(word))
        pages[at + count - 1] = first + Page(63 - word.leading_zeros())
      } else {
        fill_rare_word(indexes[position], word, edit pages[at..])
      }

      at += count
    }
  }
}

pub type Lane = Int where 0 <= it < 8

// Like `masks.bitmask_x16`, for a row of eight words.
pub inline fn lanes_where(is_set: fn(Lane) -> Bool) -> u8 {
  claim every k in 0..8 { has_bit(result, k) == is_set(k) }

  var mask: u8 = 0
  for k in 0..8 {
    invariant every j in 0..8 { has_bit(mask, j) == (j < k and is_set(j)) }

    mask |= if is_set(k) { u8(1) << k } else { 0 }
  }

  mask
}

type Slot = u8 where it < 16

// For each set of words that have a second bit, the order in which to take eight first pages and
// eight second ones.
const pair_orders: List<[Slot; 16]> = List.filled_by(256, has_two => pair_order(u8(has_two)))

fn pair_order(has_two: u8) -> [Slot; 16] {
  var order: [Slot; 16] = [0; 16], count = 0
  for k in 0..8 {
    order[count] = u8(k)
    order[count + 1] = u8(8 + k)
    count += 1 + Int((has_two >> k) & 1)
  }

  order
}

// The compiler would unroll a loop over a batch of 64 or fewer.
const batch_words = 128

// For words that nearly all have at most n bits. It finds the bits of a batch of words side by
// side, and then stores a row for each word.
simd fn fill_rows<n>(indexes: [u32], words: [u64], edit pages: [Page]) {
  require indexes.size == words.size
  require n == 4 or n == 8 or n == 16
  proved require pages.size == bit_count(words), every index in indexes { index < max_words }
  claim pages == unpacked(indexes, words)

  simd512.enable()
  var first_eight = [u8(0); 8 * batch_words], second_eight = [u8(0); 8 * batch_words]
  var last = [Page(0); batch_words], at: Size = 0
  for start in 0..words.size by batch_words {
    size = min(words.size - start, batch_words)
    batch = words[start..start + size]
    batch_indexes = indexes[start..start + size]
    for k in 0..size {
      invariant every j in 0..k { last[j] == batch_indexes[j] * 64 + 63 }

      proof last_page_of(batch_indexes[k])
      last[k] = (batch_indexes[k] * 64) | 63
    }

    for k in 0..size {
      invariant has_distances(first_eight, batch, k, 0, min(n, 8))
      invariant n <= 8 or has_distances(second_eight, batch, k, 8, 8)

      var rest = batch[k]
      first_eight.store_le64(8 * k, take_bits(edit rest, min(n, 8)))
      if n > 8 {
        second_eight.store_le64(8 * k, take_bits(edit rest, 8))
        prove every slot in 0..8 {
          nth_bit(without_bits(batch[k], 8), slot) == nth_bit(batch[k], 8 + slot)
        }
      }
    }

    for k in 0..size {
      invariant is_filled(pages, at, indexes, words, start + k)

      count = batch[k].count_ones()
      proof bits.place_of_word(indexes, words, start + k)
      prove every slot in 0..count { 0 <= nth_bit(batch[k], slot) < 64 } by {
        bits.bits_left(batch[k], slot)
      }

      if count > n or at + n > pages.size {
        fill_rare_word(batch_indexes[k], batch[k], edit pages[at..])
      } else if n == 4 {
        store_row<4>(last[k], first_eight[8 * k..], edit pages[at..])
      } else {
        store_row<8>(last[k], first_eight[8 * k..], edit pages[at..])
        if n > 8 {
          store_row<8>(last[k], second_eight[8 * k..], edit pages[at + 8..])
        }
      }

      prove every slot in 0..count {
        pages[at + slot] == batch_indexes[k] * 64 + nth_bit(batch[k], slot)
      }

      at += count
    }
  }
}

// Clears the word's lowest `count` set bits. Returns a byte for each, with its distance from the
// top bit, since vectors can count leading zeros but not trailing ones.
inline fn take_bits(edit word: u64, count: Int) -> u64 {
  require 0 <= count <= 8
  claim word == without_bits(old word, count)
  claim every slot in 0..count { is_distance(byte_of(result, slot), old word, slot) }

  var distances: u64 = 0
  for slot in 0..count {
    invariant word == without_bits(old word, slot)
    invariant every n in slot..8 { byte_of(distances, n) == 0 }

    proof lowest_bit_is_first(word)
    proof byte_goes_in(distances, slot, u64(lowest_bit(word).leading_zeros()))
    lowest = lowest_bit(word)
    distances |= u64(lowest.leading_zeros()) << (8 * slot)
    word ^= lowest
  }

  distances
}

inline fn store_row<n>(last_page: Page, distances: [u8], edit pages: [Page]) {
  require distances.size >= n, pages.size >= n
  claim every slot in 0..n { pages[slot] == last_page -% Page(distances[slot]) }

  var row = [Page(0); n]
  for slot in 0..n { row[slot] = last_page -% Page(distances[slot]) }
  pages[..n].copy_from(row)
}

// Keeps this long code out of the loops that seldom need it.
simd fn fill_rare_word(index: WordIndex, word: u64, edit pages: [Page]) {
  proved require word.count_ones() <= pages.size
  claim every n in 0..word.count_ones() { pages[n] == index * 64 + nth_bit(word, n) }

  simd512.enable()
  fill_word(index, word, edit pages)
}

// For any word.
inline fn fill_word(index: WordIndex, word: u64, edit pages: [Page]) {
  proved require word.count_ones() <= pages.size
  claim every n in 0..word.count_ones() { pages[n] == index * 64 + nth_bit(word, n) }

  first = index * 64
  if pages.size < 64 {
    var rest = word
    for slot, edit page in pages[..word.count_ones()] {
      invariant rest == without_bits(word, slot)

      proof bits.bits_left(word, slot)
      page = first + Page(masks.first_set_bit(rest))
      rest = masks.clear_first_set_bit(rest)
    }
  } else if (word +% lowest_bit(word)) & word == 0 {
    // The bits are one run, as they often are, since guests write to neighboring pages.
    start = first +% Page(masks.first_set_bit(word))
    proof bits_of_run(word, word.count_ones())
    for quarter in 0..4 {
      invariant every n in 0..min(16 * quarter, word.count_ones()) { pages[n] == start + n }

      var row = [Page(0); 16]
      for slot in 0..16 { row[slot] = start +% Page(16 * quarter + slot) }
      pages[16 * quarter..16 * quarter + 16].copy_from(row)
    }
  } else {
    var at = 0, firsts = [first; 8]
    for position in 0..8 {
      invariant position == 8 or every slot in 0..8 { firsts[slot] == first + 8 * position }
      invariant every n in 0..at { pages[n] == first + nth_bit(word, n) }

      byte = u8.wrap(word >> (8 * position))
      proof bits_of_byte(word, position, at)
      offsets = set_bits_of_byte[byte]
      var row = [Page(0); 8]
      for slot in 0..8 {
        invariant every n in 0..slot { row[n] == first + 8 * position + offsets[n] }

        proof or_adds(firsts[slot], offsets[slot])
        row[slot] = firsts[slot] | offsets[slot]
      }

      pages[at..at + 8].copy_from(row)

      at += byte.count_ones()

      // This can only wrap after the last byte.
      for slot in 0..8 { firsts[slot] +%= 8 }
    }

    proof bits.bits_left(word, at)
  }
}

pub type BitInByte = u32 where it < 8

// For each byte, the positions of its set bits, and then zeros.
pub const set_bits_of_byte: List<[BitInByte; 8]> = List.filled_by(256, byte => set_bits(u8(byte)))

fn set_bits(byte: u8) -> [BitInByte; 8] {
  var offsets: [BitInByte; 8] = [0; 8], count = 0
  for bit in 0..8 {
    if (byte >> bit) & 1 == 1 {
      offsets[count] = u32(bit)
      count += 1
    }
  }

  offsets
}

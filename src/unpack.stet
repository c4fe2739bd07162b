// Turns one word of a bitmap into page numbers, which is most of the work of a dense harvest.
//
// A loop that stops at the word's last set bit mispredicts a branch on nearly every word. So this
// code always writes eight pages at a time, and then cuts off those that it didn't need.
part proofs/unpack

import masks
import ./bitmap { Page, max_pages }

// The pages that a word's lowest `bit_count` bits stand for, if its bit 0 is `first_page`.
pub spec fn word_pages(word: u64, first_page: Int, bit_count: Int) -> [Int] {
  if bit_count <= 0 { return [] }
  bit = bit_count - 1
  word_pages(word, first_page, bit) + if has_bit(word, bit) { [first_page + bit] } else { [] }
}

pub inline fn append_pages(edit pages: List<Page>, word: u64, first_page: Int) {
  require 0 <= first_page <= max_pages - 64
  claim pages == old pages + word_pages(word, first_page, 64)

  if word.count_ones() <= 8 {
    append_sparse(edit pages, word, first_page)
  } else {
    append_dense(edit pages, word, first_page)
  }
}

pub inline fn append_only_page(edit pages: List<Page>, word: u64, first_page: Int) {
  require 0 <= first_page <= max_pages - 64
  proved require word.count_ones() == 1
  claim pages == old pages + word_pages(word, first_page, 64)

  bit = masks.first_set_bit(word)
  proof counting_bits(word)
  proof counting_bits(masks.clear_first_set_bit(word))
  prove every n in 0..65 {
    word_pages(word, first_page, n) == if n <= bit { [] } else { [first_page + bit] }
  }

  pages.push(Page(first_page + bit))
}

inline fn append_sparse(edit pages: List<Page>, word: u64, first_page: Int) {
  require 0 <= first_page <= max_pages - 64
  proved require word.count_ones() <= 8
  claim pages == old pages + word_pages(word, first_page, 64)

  var row = [Page(0); 8], rest = word
  spec var from = 0
  for slot in 0..8 {
    spec found = min(slot, word.count_ones())

    invariant 0 <= from <= 64
    invariant every bit in 0..64 { has_bit(rest, bit) == (bit >= from and has_bit(word, bit)) }
    invariant rest.count_ones() == word.count_ones() - found
    invariant row[..found] == word_pages(word, first_page, from)

    bit = masks.first_set_bit(rest)
    prove every n in from..bit + 1 {
      word_pages(word, first_page, n) == word_pages(word, first_page, from)
    }

    proof counting_bits(rest)

    // This only wraps once the bits have run out, in a slot that's cut off.
    row[slot] = Page.wrap(first_page + bit)
    rest = masks.clear_first_set_bit(rest)
    spec from = min(bit + 1, 64)
  }

  proof counting_bits(rest)
  prove every n in from..65 {
    word_pages(word, first_page, n) == word_pages(word, first_page, from)
  }

  append_first(edit pages, row, word.count_ones())
}

inline fn append_dense(edit pages: List<Page>, word: u64, first_page: Int) {
  require 0 <= first_page <= max_pages - 64
  claim pages == old pages + word_pages(word, first_page, 64)

  for index in 0..8 {
    invariant pages == old pages + word_pages(word, first_page, 8 * index)

    byte = u8.wrap(word >> (8 * index))
    bits = set_bits_of_byte[byte]
    var row = [Page(0); 8]
    for slot in 0..8 { row[slot] = Page(first_page + 8 * index) + Page(bits[slot]) }
    proof row_continues_word(word, first_page, index, byte, row)
    append_first(edit pages, row, byte.count_ones())
  }
}

inline fn append_first(edit pages: List<Page>, row: [Page; 8], count: Int) {
  require 0 <= count <= 8
  claim pages == old pages + row[..count]

  size = pages.size + count
  pages.extend(row)
  pages.truncate(size)
}

type BitInByte = u8 where it < 8

// For each byte, the positions of its set bits, and then zeros.
const set_bits_of_byte: List<[BitInByte; 8]> = List.filled_by(256, byte => set_bits(u8(byte)))

fn set_bits(byte: u8) -> [BitInByte; 8] {
  var bits: [BitInByte; 8] = [0; 8]
  for bit in 0..8 {
    if (byte >> bit) & 1 == 1 { bits[rank(byte, bit)] = u8(bit) }
  }

  bits
}

// The number of set bits below `bit`.
fn rank(byte: u8, bit: Int) -> Int {
  require 0 <= bit <= 8

  (u16(byte) & ((u16(1) << bit) - 1)).count_ones()
}

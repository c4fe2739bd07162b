// What a word's set bits stand for. This is only for claims and proofs.
import masks
import ./bitmap { is_ascending }

// The word without its lowest `count` set bits.
pub spec fn without_bits(word: u64, count: Int) -> u64 {
  if count <= 0 { word } else { masks.clear_first_set_bit(without_bits(word, count - 1)) }
}

// The position of a word's set bit number `n`, counting from 0.
pub spec fn nth_bit(word: u64, n: Int) -> Int { masks.first_set_bit(without_bits(word, n)) }

pub proof fn without_more(word: u64, first: Int, more: Int) {
  require first >= 0, more >= 0
  claim without_bits(without_bits(word, first), more) == without_bits(word, first + more)
}

pub proof fn counting_bits(word: u64) {
  claim (word.count_ones() == 0) == (word == 0) by bits
  claim if word != 0 {
    masks.clear_first_set_bit(word).count_ones() == word.count_ones() - 1
  } by bits
}

// The bits that are left are those from the next one on.
pub proof fn bits_left(word: u64, n: Int) {
  require 0 <= n <= word.count_ones()
  claim without_bits(word, n).count_ones() == word.count_ones() - n
  claim (nth_bit(word, n) < 64) == (n < word.count_ones())
  claim every bit in 0..64 {
    has_bit(without_bits(word, n), bit) == (has_bit(word, bit) and bit >= nth_bit(word, n))
  }

  claim if n > 0 { nth_bit(word, n - 1) < nth_bit(word, n) }
  claim every bit in 0..nth_bit(word, n) {
    if has_bit(word, bit) { n > 0 and bit <= nth_bit(word, n - 1) }
  }

  counting_bits(without_bits(word, n))
  if n > 0 {
    bits_left(word, n - 1)
    counting_bits(without_bits(word, n - 1))
  }
}

pub proof fn highest_bit(word: u64) {
  claim (word.count_ones() == 0) == (word == 0)
  claim if word != 0 { nth_bit(word, word.count_ones() - 1) == word.bit_width() - 1 }

  if word != 0 {
    bits_left(word, word.count_ones())
    bits_left(word, word.count_ones() - 1)
    prove has_bit(word, word.bit_width() - 1) by bits
    prove every bit in 0..64 {
      if has_bit(word, bit) { bit < word.bit_width() }
    } by bits
  }
}

// The pages of the first `count` set bits of the word that's at `index` in a bitmap.
pub spec fn word_pages(index: Int, word: u64, count: Int) -> [Int] {
  claim result.size == max(count, 0)
  claim every n in 0..count { result[n] == index * 64 + nth_bit(word, n) }

  if count <= 0 { return [] }
  word_pages(index, word, count - 1) + [index * 64 + nth_bit(word, count - 1)]
}

pub proof fn word_pages_are_its_bits(index: Int, word: u64, count: Int) {
  require 0 <= count <= word.count_ones()
  claim is_ascending(word_pages(index, word, count))
  claim every page in word_pages(index, word, count) {
    has_bit(word, page - index * 64) and page - index * 64 < nth_bit(word, count)
  }

  claim every bit in 0..nth_bit(word, count) {
    if has_bit(word, bit) { word_pages(index, word, count).has(index * 64 + bit) }
  }

  bits_left(word, count)
  if count > 0 {
    bits_left(word, count - 1)
    word_pages_are_its_bits(index, word, count - 1)
  }
}

pub spec fn bit_count(words: [u64]) -> Int { words.sum(word => word.count_ones()) }

// The pages that some words stand for. `indexes` says where each of them is in its bitmap.
pub spec fn unpacked(indexes: [u32], words: [u64]) -> [Int] {
  require indexes.size == words.size
  claim result.size == bit_count(words)

  word = words.last() else return []
  last = words.size - 1
  unpacked(indexes[..last], words[..last]) + word_pages(indexes[last], word, word.count_ones())
}

// Where one word's pages are among them all.
pub proof fn place_of_word(indexes: [u32], words: [u64], position: Int) {
  require indexes.size == words.size, 0 <= position < words.size

  spec at = bit_count(words[..position])
  spec count = words[position].count_ones()
  claim bit_count(words[..position + 1]) == at + count
  claim 0 <= at and at + count <= bit_count(words)
  claim every n in 0..count {
    unpacked(indexes, words)[at + n] == indexes[position] * 64 + nth_bit(words[position], n)
  }

  last = words.size - 1
  if position < last { place_of_word(indexes[..last], words[..last], position) }
}

pub proof fn unpacked_join(indexes: [u32], words: [u64], more_indexes: [u32], more: [u64]) {
  require indexes.size == words.size, more_indexes.size == more.size
  claim unpacked(indexes + more_indexes, words + more)
    == unpacked(indexes, words) + unpacked(more_indexes, more)

  if more.size > 0 {
    last = more.size - 1
    unpacked_join(indexes, words, more_indexes[..last], more[..last])
  }
}

// Whether one of the words has this page's bit.
pub spec fn has_page(indexes: [u32], words: [u64], page: Int) -> Bool {
  require indexes.size == words.size

  any at in 0..words.size { has_bit(words[at], page - indexes[at] * 64) }
}

pub proof fn unpacked_has(indexes: [u32], words: [u64], page: Int) {
  require indexes.size == words.size
  claim unpacked(indexes, words).has(page) == has_page(indexes, words, page)

  if words.size > 0 {
    last = words.size - 1
    unpacked_has(indexes[..last], words[..last], page)
    word_has(indexes[last], words[last], page)
  }
}

pub proof fn word_has(index: Int, word: u64, page: Int) {
  claim word_pages(index, word, word.count_ones()).has(page) == has_bit(word, page - index * 64)

  word_pages_are_its_bits(index, word, word.count_ones())
  bits_left(word, word.count_ones())
}

pub proof fn unpacked_ascends(indexes: [u32], words: [u64]) {
  require indexes.size == words.size, is_ascending(indexes)
  claim is_ascending(unpacked(indexes, words))
  claim every page in unpacked(indexes, words) { 0 <= page < indexes[indexes.size - 1] * 64 + 64 }

  if words.size > 0 {
    last = words.size - 1
    unpacked_ascends(indexes[..last], words[..last])
    word_pages_are_its_bits(indexes[last], words[last], words[last].count_ones())
  }
}

// A set of pages has only one ascending list.
pub proof fn same_pages(a: [Int], b: [Int]) {
  require is_ascending(a), every page in a { b.has(page) }
  require is_ascending(b), every page in b { a.has(page) }
  claim a == b
}

// A list that has another's lowest pages is how that one begins.
pub proof fn lowest_pages(low: [Int], all: [Int]) {
  require is_ascending(low), is_ascending(all), every page in low { all.has(page) }
  require low.is_empty() or every page in all { page > low[low.size - 1] or low.has(page) }
  claim low.size <= all.size and low == all[..low.size]

  if low.size > 0 and all.find(low[low.size - 1]) is some(at) { same_pages(low, all[..at + 1]) }
}

pub proof fn fewer_pages(some_pages: [Int], all: [Int]) {
  require is_ascending(some_pages), is_ascending(all), every page in some_pages { all.has(page) }
  claim some_pages.size <= all.size

  if some_pages.last() is some(last) and all.find(last) is some(at) {
    fewer_pages(some_pages[..some_pages.size - 1], all[..at])
  }
}

pub proof fn few_enough(pages: [Int], limit: Int) {
  require is_ascending(pages), limit >= 0, every page in pages { 0 <= page < limit }
  claim pages.size <= limit

  if pages.size > 0 { few_enough(pages[..pages.size - 1], pages[pages.size - 1]) }
}

// The number of set bits below `bit`.
pub fn rank(byte: u8, bit: Int) -> Int {
  require 0 <= bit <= 8

  (u16(byte) & ((u16(1) << bit) - 1)).count_ones()
}

pub proof fn rank_grows(byte: u8, bit: Int) {
  require 0 <= bit < 8
  claim rank(byte, bit + 1) == rank(byte, bit) + Int(has_bit(byte, bit)) by bits
  claim 0 <= rank(byte, bit) <= bit by bits
  claim rank(byte, 0) == 0 and rank(byte, 8) == byte.count_ones() by bits
  claim has_bit(byte, bit) == ((Int(byte) >> bit) & 1 != 0) by bits
}

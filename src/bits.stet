// What a word's set bits stand for. This is only for proofs, and none of it is built.
import masks
import ./bitmap { is_ascending }

// The word without its lowest `count` set bits.
pub spec fn without_bits(word: u64, count: Int) -> u64 {
  if count <= 0 { word } else { masks.clear_first_set_bit(without_bits(word, count - 1)) }
}

// The position of a word's set bit number `n`, counting from 0.
pub spec fn nth_bit(word: u64, n: Int) -> Int { masks.first_set_bit(without_bits(word, n)) }

pub proof fn without_more(word: u64, first: Int, more: Int) {
  require first >= 0, more >= 0
  claim without_bits(without_bits(word, first), more) == without_bits(word, first + more)
}

pub proof fn counting_bits(word: u64) {
  claim (word.count_ones() == 0) == (word == 0) by bits
  claim if word != 0 {
    masks.clear_first_set_bit(word).count_ones() == word.count_ones() - 1
  } by bits
}

// The bits that are left are those from the next one on.
pub proof fn bits_left(word: u64, n: Int) {
  require 0 <= n <= word.count_ones()
  claim without_bits(word, n).count_ones() == word.count_ones() - n
  claim (nth_bit(word, n) < 64) == (n < word.count_ones())
  claim every bit in 0..64 {
    has_bit(without_bits(word, n), bit) == (has_bit(word, bit) and bit >= nth_bit(word, n))
  }

  claim if n > 0 { nth_bit(word, n - 1) < nth_bit(word, n) }
  claim every bit in 0..nth_bit(word, n) {
    if has_bit(word, bit) { n > 0 and bit <= nth_bit(word, n - 1) }
  }

  counting_bits(without_bits(word, n))
  if n > 0 {
    bits_left(word, n - 1)
    counting_bits(without_bits(word, n - 1))
  }
}

// The pages of the first `count` set bits of the word that's at `index` in a bitmap.
pub spec fn word_pages(index: Int, word: u64, count: Int) -> [Int] {
  claim result.size == max(count, 0)
  claim every n in 0..count { result[n] == index * 64 + nth_bit(word, n) }

  if count <= 0 { return [] }
  word_pages(index, word, count - 1) + [index * 64 + nth_bit(word, count - 1)]
}

pub proof fn word_pages_are_its_bits(index: Int, word: u64, count: Int) {
  require 0 <= count <= word.count_ones()
  claim is_ascending(word_pages(index, word, count))
  claim every page in word_pages(index, word, count) {
    has_bit(word, page - index * 64) and page - index * 64 < nth_bit(word, count)
  }

  claim every bit in 0..nth_bit(word, count) {
    if has_bit(word, bit) { word_pages(index, word, count).has(index * 64 + bit) }
  }

  bits_left(word, count)
  if count > 0 {
    bits_left(word, count - 1)
    word_pages_are_its_bits(index, word, count - 1)
  }
}

pub spec fn bit_count(words: [u64]) -> Int { words.sum(word => word.count_ones()) }

// The pages that some words stand for. `indexes` says where each of them is in its bitmap.
pub spec fn unpacked(indexes: [u32], words: [u64]) -> [Int] {
  require indexes.size == words.size
  claim result.size == bit_count(words)

  word = words.last() else return []
  last = words.size - 1
  unpacked(indexes[..last], words[..last]) + word_pages(indexes[last], word, word.count_ones())
}

// Where one word's pages are among them all.
pub proof fn place_of_word(indexes: [u32], words: [u64], position: Int) {
  require indexes.size == words.size, 0 <= position < words.size

  spec at = bit_count(words[..position])
  spec count = words[position].count_ones()
  claim bit_count(words[..position + 1]) == at + count
  claim 0 <= at and at + count <= bit_count(words)
  claim every n in 0..count {
    unpacked(indexes, words)[at + n] == indexes[position] * 64 + nth_bit(words[position], n)
  }

  last = words.size - 1
  if position < last { place_of_word(indexes[..last], words[..last], position) }
}

import random
import ./bitmap

// Unpacks the words as if they began at `first` in a bitmap.
fn check(words: [u64], first: Size = 2) {
  expected = bitmap.plain_scan(words).map(page => Page(page + first * 64))
  var pages = List.filled(expected.size, Page(7))
  fill(List.filled_by(words.size, index => u32(first + index)), words, edit pages)
  expect pages == expected
}

// Each way of unpacking is chosen by the usual number of bits in a word. This gives the word to
// each of them, both where there's room for whole rows and at the end, where there isn't.
fn check_word(word: u64, first: Size = 2) {
  check([word], first)
  usual_words: List<u64> = [1, 0b1111, 0xff, 0x5555_5555]
  for usual in usual_words { check([word] + List.filled(16, usual) + [word], first) }

  words: List<u64> = [1, 1, 1, word] + List.filled(70, u64(1))
  indexes = List.filled_by(words.size, index => u32(first + index))
  expected = bitmap.plain_scan(words).map(page => Page(page + first * 64))
  for way in 0..4 {
    var pages = List.filled(expected.size, Page(7))
    match way {
      0 => fill_pairs(indexes, words, edit pages)
      1 => fill_rows<4>(indexes, words, edit pages)
      2 => fill_rows<8>(indexes, words, edit pages)
      else => fill_rows<16>(indexes, words, edit pages)
    }

    expect pages == expected
  }
}

test "any word gives the plain scan's pages" (a: u64, b: u64, c: u64) {
  for word in [a, a | b, a & b, a & b & c] { check_word(word) }
}

test "a word unpacks with any number of set bits, at either end" {
  check_word(0)
  for shift in 0..64 {
    check_word(u64.max_value() >> shift)
    check_word(u64.max_value() <<% shift)
  }
}

test "a dense word unpacks with any byte in it" {
  for byte in 0..256 {
    check([0xff00_0000_0000_00ff | (u64(byte) << 24), u64.max_value()])
  }
}

test "the last words of the largest memory unpack to their pages" (word: u64) {
  check([word], max_words - 1)
  check([word, word], max_words - 2)
  check_word(word, max_words - 74)
}

test "a word with one bit unpacks to its page, in each position" {
  for bit in 0..64 { check_word(u64(1) << bit) }
}

test "every mix of eight words with one bit and two unpacks to its pages" {
  for has_two in 0..256 {
    eight = List.filled_by(8, k => (u64(1) << k) | (u64((has_two >> k) & 1) << (63 - k)))
    check(eight + List.filled(40, u64(1)))
  }
}

test "several batches of words unpack to their pages, at each density" {
  bits_in_16_words = each(8, 16, 24, 50, 150, 400, 4000)
  var rng = random.new(bits_in_16_words), words = List.filled(2 * batch_words + 5, u64(0))
  for _ in 0..words.size * bits_in_16_words / 16 {
    bitmap.set(edit words, Page(rng.below(words.size * 64)))
  }

  check(words, 0)
  check(words, max_words - words.size)
}

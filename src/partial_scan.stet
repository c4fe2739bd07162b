// The scans of a partial harvest. They go a group at a time from the start of the range, and stop
// at its end or at the limit.
part proofs/partial_scan

import masks
import cpu/simd512
import ./bitmap { Page, is_ascending, is_set, is_whole_groups, max_words }
import ./bits { nth_bit, unpacked, without_bits, word_pages }
import ./packed { Packed, listed }
import ./portions { Portion }
import ./scan { summarizes }

// `pages` is the portion of `original`'s set bits, and `words` has the others.
pub spec fn is_taken(pages: [Int], portion: Portion, words: [u64], original: [u64]) -> Bool {
  is_ascending(pages)
    and pages.size <= portion.limit
    and (every page: Page {
      pages.has(page) == (is_set(original, page) and portion.reaches(pages, page))
    })
    and every page: Page {
      is_set(words, page) == (is_set(original, page) and not pages.has(page))
    }
}

// Reads every word on its way.
pub simd fn flat_harvest_portion_packed(edit words: [u64], portion: Portion) -> List<Packed> {
  proved require is_whole_groups(words), portion.last < words.size * 64
  claim is_taken(listed(result), portion, words, old words)
  claim result.size <= max_words

  simd512.enable()
  var taken = Taken(portion, proof_only(words))
  spec var done = Int(portion.first) / 4096
  proof skips_words(taken, words, 0, done * 64)
  for group in Int(portion.first) / 4096..Int(portion.last) / 4096 + 1 {
    invariant done == group and taken.is_at(words, done * 64)

    spec done += 1
    block = words[group * 64..group * 64 + 64]
    if not scan.has_nonzero(block) { continue }

    nonzero = scan.nonzero_mask(block)
    _ = take_group(edit words, group, nonzero, edit taken)
    if taken.room == 0 { break }
  }

  taken.finish()
}

// Reads the summary, and skips the empty words.
pub simd fn summary_harvest_portion_packed(
  edit words: [u64],
  edit summary: [u64],
  edit dirty_groups: Size,
  portion: Portion,
) -> List<Packed> {
  proved require is_whole_groups(words), portion.last < words.size * 64
  proved require summarizes(summary, words), dirty_groups == summary.count(mask => mask != 0)
  claim is_taken(listed(result), portion, words, old words) and summarizes(summary, words)
  claim dirty_groups == summary.count(mask => mask != 0)
  claim result.size <= max_words

  simd512.enable()
  var taken = Taken(portion, proof_only(words)), group = Int(portion.first) / 4096
  end = Int(portion.last) / 4096 + 1
  proof skips_words(taken, words, 0, group * 64)
  while taken.room > 0 and summary[group..end].find_where(mask => mask != 0) is some(skipped) {
    invariant 0 <= Int(portion.first) / 4096 <= group <= end and taken.is_at(words, group * 64)
    invariant summarizes(summary, words) and dirty_groups == summary.count(mask => mask != 0)

    proof scan.empty_groups(summary, words, group, group + skipped)
    group += skipped
    summary[group] = take_group(edit words, group, summary[group], edit taken)
    dirty_groups -= Int(summary[group] == 0)
    group += 1
  }

  proof if taken.room > 0 { scan.empty_groups(summary, words, group, end) }
  proof skips_words(taken, words, group * 64, end * 64)
  taken.finish()
}

// What a scan has taken so far. A large harvest is kept in several parts, so that all the cores can
// unpack it.
type Taken {
  portion: Portion,
  original: ProofOnly<List<u64>>,
  room: Size,  // for how many more pages
  parts: List<Packed> = [],
  indexes: List<u32> = [],
  words: List<u64> = [],
} where indexes.size == words.size
  claim is_ascending(@indexes) and every index in @indexes { index < max_words }
  claim every method { @portion == old @portion and @original == old @original }

spec fn Taken.pages(self) -> [Int] { listed(@parts) + unpacked(@indexes, @words) }

// Growing the lists from nothing would be most of a small harvest's time.
const reserved_words = 256

fn Taken.new(portion: Portion, original: ProofOnly<List<u64>>) -> Taken {
  proved require original.size <= max_words
  claim result.portion == portion and result.original == original and result.is_at(original, 0)

  var taken = Taken { portion, original, room: portion.limit }
  taken.indexes.reserve(min(portion.limit, reserved_words))
  taken.words.reserve(min(portion.limit, reserved_words))
  taken
}

inline fn Taken.push(edit self, index: Size, word: u64) {
  proved require index < max_words, word.count_ones() <= @room
  proved require every earlier in @indexes { earlier < index }
  claim @pages() == (old self).pages() + word_pages(index, word, word.count_ones())
  claim @indexes == old @indexes + [index] and @parts.size == old @parts.size
  claim @room == old @room - word.count_ones()

  @indexes.push(u32(index))
  @words.push(word)
  @room -= word.count_ones()
}

fn Taken.end_part(edit self) {
  claim listed(@parts) == (old self).pages() and @indexes.is_empty()
  claim @parts.size == old @parts.size + 1 and @room == old @room

  @parts.push(Packed(@indexes.take(), @words.take()))
}

fn Taken.finish(take self) -> List<Packed> {
  claim listed(result) == (old self).pages() and result.size == old @parts.size + 1

  @end_part()
  @parts
}

// Given a mask of the group's nonzero words, returns a mask of those that still are.
inline fn take_group(edit words: [u64], group: Size, nonzero: u64, edit taken: Taken) -> u64 {
  proved require group * 64 + 64 <= words.size, taken.is_at(words, group * 64)
  proved require taken.portion.first / 4096 <= group <= taken.portion.last / 4096
  proved require every bit in 0..64 { has_bit(nonzero, bit) == (words[group * 64 + bit] != 0) }
  claim taken.is_at(words, group * 64 + 64)
  claim taken.portion == old taken.portion and taken.original == old taken.original
  claim every bit in 0..64 { has_bit(result, bit) == (words[group * 64 + bit] != 0) }
  claim every index in 0..words.size { index / 64 == group or words[index] == (old words)[index] }

  if taken.words.size >= scan.part_words { taken.end_part() }

  start = group * 64
  (first, last) = (Int(taken.portion.first) / 64, Int(taken.portion.last) / 64)
  var left = nonzero, rest = nonzero & span(start, first, last)
  spec var from = start
  while rest != 0 and taken.room > 0 {
    invariant start <= from <= start + 64 and taken.is_at(words, from)
    invariant every bit in 0..64 {
      has_bit(rest, bit) == (max(from, first) <= start + bit <= last and words[start + bit] != 0)
    }

    decreases start + 64 - from

    bit = masks.first_set_bit(rest)
    proof skips_words(taken, words, from, start + bit)
    take_word(edit words, start + bit, edit taken)
    left ^= u64(words[start + bit] == 0) << bit
    rest = masks.clear_first_set_bit(rest)
    spec from = start + bit + 1
  }

  proof skips_words(taken, words, from, start + 64)
  left
}

inline fn take_word(edit words: [u64], index: Size, edit taken: Taken) {
  proved require index < words.size, taken.is_at(words, index), taken.room > 0
  proved require taken.portion.first / 64 <= index <= taken.portion.last / 64
  claim taken.is_at(words, index + 1)
  claim taken.portion == old taken.portion and taken.original == old taken.original
  claim every other in 0..words.size { other == index or words[other] == (old words)[other] }

  in_range = words[index] & span(index * 64, taken.portion.first, taken.portion.last)
  word = lowest_bits(in_range, taken.room)
  proof takes_word(taken.pages(), taken.portion, words, taken.original, index, in_range, word)
  words[index] ^= word
  taken.push(index, word)
}

// A word's bits stand for the numbers from `start` on. This has those from `first` to `last`.
inline fn span(start: Size, first: Size, last: Size) -> u64 {
  proved require first < start + 64, start <= last
  claim every bit in 0..64 { has_bit(result, bit) == (first <= start + bit <= last) }

  (~u64(0) <<% max(first - start, 0)) & (~u64(0) >> max(start + 63 - last, 0))
}

// The word with no more than its lowest `count` set bits.
inline fn lowest_bits(word: u64, count: Size) -> u64 {
  claim are_lowest_bits(result, word, count)

  if word.count_ones() <= count { return word }
  var rest = word
  for done in 0..count {
    invariant rest == without_bits(word, done)

    rest = masks.clear_first_set_bit(rest)
  }

  proof keeps_lowest_bits(word, count)
  word ^ rest
}

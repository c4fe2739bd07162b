// The scans of a partial harvest. They go a group at a time from the start of the range, and stop
// at its end or at the limit.
import masks
import cpu/simd512
import ./bitmap { Page, is_ascending, is_set, is_whole_groups, max_words }
import ./bits { unpacked }
import ./packed { Packed, listed }
import ./portions { Portion }
import ./scan { summarizes }

// `pages` is the portion of `original`'s set bits, and `words` has the others.
pub spec fn is_taken(pages: [Int], portion: Portion, words: [u64], original: [u64]) -> Bool {
  is_ascending(pages)
    and pages.size <= portion.limit
    and (every page: Page {
      pages.has(page) == (is_set(original, page) and portion.reaches(pages, page))
    })
    and every page: Page {
      is_set(words, page) == (is_set(original, page) and not pages.has(page))
    }
}

// Reads every word on its way.
pub simd fn take_flat(edit words: [u64], portion: Portion) -> List<Packed> {
  proved require is_whole_groups(words), portion.last < words.size * 64
  claim is_taken(listed(result), portion, words, old words)
  claim result.size <= max_words

  simd512.enable()
  var taken = Taken(portion.limit)
  for group in Int(portion.first) / 4096..Int(portion.last) / 4096 + 1 {
    block = words[group * 64..group * 64 + 64]
    if not scan.has_nonzero(block) { continue }
    nonzero = scan.nonzero_mask(block)
    _ = take_group(edit words, group, nonzero, portion, edit taken)
    if taken.room == 0 { break }
  }

  taken.finish()
}

// Reads the summary, and skips the empty words.
pub simd fn take_with_summary(
  edit words: [u64],
  edit summary: [u64],
  edit dirty_groups: Size,
  portion: Portion,
) -> List<Packed> {
  proved require is_whole_groups(words), portion.last < words.size * 64
  proved require summarizes(summary, words), dirty_groups == summary.count(mask => mask != 0)
  claim is_taken(listed(result), portion, words, old words) and summarizes(summary, words)
  claim dirty_groups == summary.count(mask => mask != 0)
  claim result.size <= max_words

  simd512.enable()
  var taken = Taken(portion.limit), group = Int(portion.first) / 4096
  end = Int(portion.last) / 4096 + 1
  while taken.room > 0 and summary[group..end].find_where(mask => mask != 0) is some(skipped) {
    group += skipped
    summary[group] = take_group(edit words, group, summary[group], portion, edit taken)
    dirty_groups -= Int(summary[group] == 0)
    group += 1
  }

  taken.finish()
}

// What a scan has taken so far, and how many more pages it may take. A large harvest is kept in
// several parts, so that all the cores can unpack it.
type Taken { parts: List<Packed> = [], indexes: List<u32> = [], words: List<u64> = [], room: Size }

// Growing the lists from nothing would be most of a small harvest's time.
const reserved_words = 256

fn Taken.new(limit: Size) -> Taken {
  var taken = Taken { room: limit }
  taken.indexes.reserve(min(limit, reserved_words))
  taken.words.reserve(min(limit, reserved_words))
  taken
}

fn Taken.end_part(edit self) { @parts.push(Packed(@indexes.take(), @words.take())) }

fn Taken.finish(take self) -> List<Packed> {
  @end_part()
  @parts
}

// Given a mask of the group's nonzero words, returns a mask of those that still are.
inline fn take_group(
  edit words: [u64],
  group: Size,
  nonzero: u64,
  portion: Portion,
  edit taken: Taken,
) -> u64 {
  if taken.words.size >= scan.part_words { taken.end_part() }

  var left = nonzero
  var rest = nonzero & span(group * 64, Int(portion.first) / 64, Int(portion.last) / 64)
  while rest != 0 and taken.room > 0 {
    bit = masks.first_set_bit(rest)
    index = group * 64 + bit
    word = lowest_bits(words[index] & span(index * 64, portion.first, portion.last), taken.room)
    words[index] ^= word
    taken.indexes.push(u32(index))
    taken.words.push(word)
    taken.room -= word.count_ones()
    left ^= u64(words[index] == 0) << bit
    rest = masks.clear_first_set_bit(rest)
  }

  left
}

// A word's bits stand for the numbers from `start` on. This has those from `first` to `last`.
inline fn span(start: Size, first: Size, last: Size) -> u64 {
  proved require first < start + 64, start <= last
  claim every bit in 0..64 { has_bit(result, bit) == (first <= start + bit <= last) }

  (~u64(0) <<% max(first - start, 0)) & (~u64(0) >> max(start + 63 - last, 0))
}

// The word with no more than its lowest `count` set bits.
inline fn lowest_bits(word: u64, count: Size) -> u64 {
  if word.count_ones() <= count { return word }
  var rest = word
  for _ in 0..count { rest = masks.clear_first_set_bit(rest) }
  word ^ rest
}

// The trace parser's fast path, for lines that hold a page number and nothing else.
part proofs/number_lines

import masks
import cpu/simd512
import ./bitmap { Page, PageCount }
import ./bits { bit_count, unpacked }
import ./lines { is_whole_lines, lines_of, newline_count }
import ./unpack

// The text has a line for each page, with its digits and nothing else.
pub spec fn are_numbers(text: [u8], pages: [Page]) -> Bool {
  is_whole_lines(text)
    and lines_of(text).size == pages.size
    and every at, page in pages { lines_of(text)[at].parse_digits(10) == Int(page) }
}

pub simd fn count_newlines(text: [u8]) -> Size {
  claim result == newline_count(text)

  simd512.enable()
  var count = 0
  for index in 0..text.size / 64 {
    invariant count == newline_count(text[..index * 64])

    window = text[index * 64..index * 64 + 64]
    newlines = masks.bitmask_x64(k => window[k] == '\n')
    proof counts_newlines(newlines, window, 0)
    count += newlines.count_ones()
  }

  count + text.last_items(text.size % 64).count(byte => byte == '\n')
}

// The text is searched in windows of 64 bytes, up to this many at once.
const max_windows = 128
const window_indexes: List<u32> = List.filled_by(max_windows, window => u32(window))

// Reads lines into `pages`, which must have room for all that there are. Returns how many it read,
// and their size in bytes.
//
// It stops at the first line that isn't a page inside memory, and some way short of the text's end.
// So it never refuses a line, but only leaves it to the slow path of `traces.parse_block`.
pub fn read(text: [u8], page_count: PageCount, edit pages: [Page]) -> (Size, Size) {
  proved require newline_count(text) <= pages.size
  claim result.0 <= pages.size and (result.1 == 0 or result.1 < text.size)
  claim are_numbers(text[..result.1], pages[..result.0])
  claim every line in 0..result.0 { pages[line] < page_count }

  // The batches start small, so that a line which stops one can't waste more work than was done.
  var count: Size = 0, size: Size = 0, windows = 1
  loop {
    invariant are_numbers(text[..size], pages[..count])

    proof lines.blocks_join(text[..size], text[size..])
    (taken, bytes) = read_batch(text[size..], windows, page_count, edit pages[count..])
    if taken == 0 { return (count, size) }
    proof numbers_join(text[..size], pages[..count], text[size..][..bytes], pages[count..][..taken])
    count += taken
    size += bytes
    windows = min(4 * windows, max_windows)
  }
}

fn read_batch(
  text: [u8],
  windows: Size,
  page_count: PageCount,
  edit pages: [Page],
) -> (Size, Size) {
  require windows <= max_windows
  proved require newline_count(text) <= pages.size
  claim result.0 <= pages.size and (result.1 == 0 or result.1 < text.size)
  claim are_numbers(text[..result.1], pages[..result.0])
  claim every line in 0..result.0 { pages[line] < page_count }

  // A line is loaded as 8 bytes, so those at the very end are left.
  ends = line_ends(text, min(windows, max(text.size - 8, 0) / 64))
  size = 1 + Int(ends.last() else return (0, 0))

  proof lines_of_digits(text, ends, ends.size)

  // If the digits add up, no line had more than the 8 that were read.
  (digit_count, largest) = read_short_lines(text, ends, edit pages[..ends.size])
  if digit_count + ends.size == size and largest < page_count {
    proof numbers_read(text, ends, pages[..ends.size], ends.size)
    return (ends.size, size)
  }

  var start: Size = 0
  for line, end in ends {
    invariant start == start_of(ends, line) and are_read(text, ends, pages, line)

    number = text[start..end].parse_digits(10) else return (line, start)
    if number >= page_count { return (line, start) }
    pages[line] = Page(number)
    start = Int(end) + 1
  }

  (ends.size, size)
}

// Returns where each line ends, up to the first that's blank, unfinished or not all digits.
simd fn line_ends(text: [u8], windows: Size) -> List<u32> {
  require windows <= max_windows, 64 * windows <= text.size
  claim are_digit_lines(text, result) and result.size <= 64 * windows
  claim every end in result { end < 64 * windows }

  simd512.enable()
  var found = List.filled(windows, u64(0)), used: Size = 0, count: Size = 0, is_at_start: u64 = 1
  spec var stop = 0
  while used < windows {
    invariant used <= windows == found.size
      and stop == 64 * used
      and count == bit_count(found[..used]) <= 64 * used
    invariant is_at_start == u64(used == 0 or text[64 * used - 1] == '\n')
    invariant is_plain_until(text, stop) and are_newlines_until(found[..used], text, stop)

    window = text[used * 64..used * 64 + 64]
    newlines = masks.bitmask_x64(k => window[k] == '\n')
    others = masks.bitmask_x64(k => window[k] -% '0' > 9) & ~newlines
    odd = others | (newlines & ((newlines <<% 1) | is_at_start))
    before_odd = newlines & (odd -% 1) & ~odd
    spec plain = masks.first_set_bit(odd)
    proof masks_of_window(newlines, masks.bitmask_x64(k => window[k] -% '0' > 9), is_at_start)
    prove every k in 0..plain { not has_bit(odd, k) and is_plain(text, 64 * used + k) }
    prove every at in stop..stop + plain { not has_bit(odd, at - stop) and is_plain(text, at) }
    proof one_more_window(found[..used], text, before_odd, plain)
    spec stop += plain
    found[used] = before_odd
    prove found[..used + 1] == found[..used] + [before_odd]
    used += 1
    count += before_odd.count_ones()
    is_at_start = newlines >> 63
    if odd != 0 { break }
  }

  proof ends_of_plain_text(text, found[..used], stop)
  var ends = List.filled(count, u32(0))
  unpack.fill(window_indexes[..used], found[..used], edit ends)
  ends
}

// Reads up to 8 digits from each line. Returns the number of digits and the largest page.
simd fn read_short_lines(text: [u8], ends: [u32], edit pages: [Page]) -> (Int, Page) {
  require 1 <= ends.size <= 64 * max_windows, pages.size == ends.size
  proved require are_digit_lines(text, ends), every end in ends { end + 8 < text.size }
  claim every page in pages { page <= result.1 }
  claim 0 <= result.0 <= 8 * ends.size
  claim if result.0 + ends.size == start_of(ends, ends.size) {
    are_read(text, ends, pages, ends.size)
  }

  simd512.enable()
  var loaded = List.filled(ends.size, u64(0))
  loaded[0] = text.load_le64(0)
  for line in 1..ends.size { loaded[line] = text.load_le64(Int(ends[line - 1]) + 1) }

  var unused_bits = 0, largest: Page = 0
  for line, bytes in loaded {
    invariant 9 * line - unused_bits / 8 <= start_of(ends, line)
    invariant if 9 * line - unused_bits / 8 == start_of(ends, line) {
      are_read(text, ends, pages, line)
    }

    // Every digit has bit 4 set, and a newline doesn't. Without one, the shift comes out as 0.
    others = ~bytes & 0x1010_1010_1010_1010
    shift = ((others & (0 -% others)).leading_zeros() + 5) & 56
    proof short_line(text, start_of(ends, line), ends[line], bytes, shift)
    page = value_of(bytes <<% shift)
    unused_bits += shift
    largest = max(largest, page)
    pages[line] = page
  }

  (8 * ends.size - unused_bits / 8, largest)
}

// The number that 8 digits spell, if the first is the lowest byte. Each step joins neighbors.
inline fn value_of(bytes: u64) -> Page {
  claim result == digits_value(bytes, 8)

  proof joins_digits(bytes)
  digits = bytes & 0x0f0f_0f0f_0f0f_0f0f
  pairs = (digits * 10 + (digits >> 8)) & 0x00ff_00ff_00ff_00ff
  fours = (pairs * 100 + (pairs >> 16)) & 0x0000_ffff_0000_ffff
  Page((fours & 0xffff) * 10_000 + (fours >> 32))
}

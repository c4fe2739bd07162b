// The trace parser's fast path, for lines that hold a page number and nothing else.
import masks
import cpu/simd512
import ./bitmap { Page, PageCount }
import ./unpack

pub simd fn count_newlines(text: [u8]) -> Size {
  simd512.enable()
  var count = 0
  for index in 0..text.size / 64 {
    window = text[index * 64..index * 64 + 64]
    count += masks.bitmask_x64(k => window[k] == '\n').count_ones()
  }

  count + text.last_items(text.size % 64).count(byte => byte == '\n')
}

// The text is searched in windows of 64 bytes, up to this many at once.
const max_windows = 128
const window_indexes: List<u32> = List.filled_by(max_windows, window => u32(window))

// Reads lines into `pages`, which must have room for all that there are. Returns how many it read,
// and their size in bytes.
//
// It stops at the first line that isn't a page inside memory, and some way short of the text's end.
// So it never refuses a line, but only leaves it to the plain parser.
pub fn read(text: [u8], page_count: PageCount, edit pages: [Page]) -> (Size, Size) {
  claim result.0 <= pages.size
  claim every line in 0..result.0 { pages[line] < page_count }

  // The batches start small, so that a line which stops one can't waste more work than was done.
  var count: Size = 0, size: Size = 0, windows = 1
  loop {
    (lines, bytes) = read_batch(text[size..], windows, page_count, edit pages[count..])
    if lines == 0 { return (count, size) }
    count += lines
    size += bytes
    windows = min(4 * windows, max_windows)
  }
}

fn read_batch(
  text: [u8],
  windows: Size,
  page_count: PageCount,
  edit pages: [Page],
) -> (Size, Size) {
  claim result.0 <= pages.size
  claim every line in 0..result.0 { pages[line] < page_count }

  // A line is loaded as 8 bytes, so those at the very end are left.
  ends = line_ends(text, min(windows, max(text.size - 8, 0) / 64))
  size = 1 + Int(ends.last() else return (0, 0))

  // If the digits add up, no line had more than the 8 that were read.
  (digit_count, largest) = read_short_lines(text, ends, edit pages[..ends.size])
  if digit_count + ends.size == size and largest < page_count { return (ends.size, size) }

  var start: Size = 0
  for line, end in ends {
    number = text[start..end].parse_digits(10) else return (line, start)
    if number >= page_count { return (line, start) }
    pages[line] = Page(number)
    start = Int(end) + 1
  }

  (ends.size, size)
}

// Returns where each line ends, up to the first that's blank, unfinished or not all digits.
simd fn line_ends(text: [u8], windows: Size) -> List<u32> {
  require windows <= max_windows, 64 * windows <= text.size

  simd512.enable()
  var found = List.filled(windows, u64(0)), used: Size = 0, count: Size = 0, is_at_start: u64 = 1
  while used < windows {
    window = text[used * 64..used * 64 + 64]
    newlines = masks.bitmask_x64(k => window[k] == '\n')
    others = masks.bitmask_x64(k => window[k] -% '0' > 9) & ~newlines
    odd = others | (newlines & ((newlines <<% 1) | is_at_start))
    before_odd = newlines & (odd -% 1) & ~odd
    found[used] = before_odd
    used += 1
    count += before_odd.count_ones()
    is_at_start = newlines >> 63
    if odd != 0 { break }
  }

  var ends = List.filled(count, u32(0))
  unpack.fill(window_indexes[..used], found[..used], edit ends)
  ends
}

// Reads up to 8 digits from each line. Returns the number of digits and the largest page.
simd fn read_short_lines(text: [u8], ends: [u32], edit pages: [Page]) -> (Int, Page) {
  require 1 <= ends.size <= 64 * max_windows, pages.size == ends.size
  claim every page in pages { page <= result.1 }

  simd512.enable()
  var lines = List.filled(ends.size, u64(0))
  lines[0] = text.load_le64(0)
  for line in 1..ends.size { lines[line] = text.load_le64(Int(ends[line - 1]) + 1) }

  var unused_bits = 0, largest: Page = 0
  for line, bytes in lines {
    // Every digit has bit 4 set, and a newline doesn't. Without one, the shift comes out as 0.
    others = ~bytes & 0x1010_1010_1010_1010
    shift = ((others & (0 -% others)).leading_zeros() + 5) & 56
    page = value_of(bytes <<% shift)
    unused_bits += shift
    largest = max(largest, page)
    pages[line] = page
  }

  (8 * ends.size - unused_bits / 8, largest)
}

// The number that 8 digits spell, if the first is the lowest byte. Each step joins neighbors.
inline fn value_of(bytes: u64) -> Page {
  digits = bytes & 0x0f0f_0f0f_0f0f_0f0f
  pairs = (digits * 10 + (digits >> 8)) & 0x00ff_00ff_00ff_00ff
  fours = (pairs * 100 + (pairs >> 16)) & 0x0000_ffff_0000_ffff
  Page((fours & 0xffff) * 10_000 + (fours >> 32))
}

// The trace parser's fast path, for lines that hold a page number and nothing else.
import masks
import cpu/simd512
import ./bitmap { Page, PageCount }

pub simd fn count_newlines(text: [u8]) -> Size {
  simd512.enable()
  var count = 0
  for index in 0..text.size / 64 {
    window = text[index * 64..index * 64 + 64]
    count += masks.bitmask_x64(k => window[k] == '\n').count_ones()
  }

  count + text.last_items(text.size % 64).count(byte => byte == '\n')
}

// Reads lines into `pages`, which must have room for all that there are. Returns how many it read,
// and their size in bytes.
//
// It stops at the first line that isn't a page inside memory, and some way short of the text's end.
// So it never refuses a line, but only leaves it to the plain parser.
pub simd fn read(text: [u8], page_count: PageCount, edit pages: [Page]) -> (Size, Size) {
  simd512.enable()
  var count: Size = 0, start: Size = 0, at: Size = 0
  while at + 64 + 8 <= text.size {
    window = text[at..at + 64]
    newlines = masks.bitmask_x64(k => window[k] == '\n')
    others = masks.bitmask_x64(k => window[k] -% '0' > 9) & ~newlines

    // These end the lines that come before any other kind of byte.
    var ends = newlines & (others -% 1) & ~others
    while ends != 0 {
      end = at + masks.first_set_bit(ends)
      size = end - start
      number = if 1 <= size <= 8 {
        value_of(text.load_le64(start), size)
      } else if 8 < size <= 16 {
        value_of(text.load_le64(start), size - 8) * 100_000_000
          + value_of(text.load_le64(end - 8), 8)
      } else {
        return (count, start)
      }

      if number >= page_count { return (count, start) }
      pages[count] = Page(number)
      count += 1
      start = end + 1
      ends = masks.clear_first_set_bit(ends)
    }

    if others != 0 { break }
    at += 64
  }

  (count, start)
}

// The number that the lowest `size` bytes spell, all of which are digits. Each step joins pairs of
// neighbors, and what a product loses off the top isn't needed.
inline fn value_of(bytes: u64, size: Int) -> Int {
  require 1 <= size <= 8

  digits = (bytes <<% (64 - 8 * size)) & 0x0f0f_0f0f_0f0f_0f0f
  pairs = ((digits *% (10 * 256 + 1)) >> 8) & 0x00ff_00ff_00ff_00ff
  fours = ((pairs *% (100 * 65_536 + 1)) >> 16) & 0x0000_ffff_0000_ffff
  Int((fours *% (10_000 * (1 << 32) + 1)) >> 32)
}

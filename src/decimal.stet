// Prints page numbers in decimal, four digits at a time.
import ./bitmap { Page }

const four_digits = 10_000

// A separator and the ten digits of the largest page.
const max_page_bytes = 11

// The text of 0000 to 9999, with the first digit in the lowest byte.
const digits_of: List<u32> = List.filled_by(four_digits, n => n.zero_pad(4).bytes.load_le32(0))

// Appends the pages, with `separator` between them.
pub fn append(edit text: List<u8>, pages: [Page], separator: u8) {
  [first, ..] = pages else return
  text.extend_number(Int(first), 10)

  // The first page's share of the room is for stores that reach past the end of the text.
  start = text.size
  text.grow_by(pages.size * max_page_bytes, 0)
  size = write(pages[1..], separator, edit text[start..])
  text.truncate(start + size)
}

// Puts the separator before each page, and returns the size of the text.
fn write(pages: [Page], separator: u8, edit out: [u8]) -> Size {
  table = digits_of[..four_digits]
  var at: Size = 0, index: Size = 0
  while index < pages.size {
    first = pages[index]
    if first < four_digits {
      (digits, count) = significant_digits(first)
      out.store_le64(at, u64(separator) | (digits << 8))
      at += 1 + count
      index += 1
      continue
    }

    // Sorted pages come in long runs that only differ in their last four digits.
    (digits, count) = significant_digits(first / four_digits)
    prefix = u64(separator) | (digits << 8)
    base = Int(first - first % four_digits)
    while index < pages.size {
      rest = pages[index] - base
      if not (0 <= rest < four_digits) { break }
      edit room = out[at..at + 12]
      room.store_le64(0, prefix)
      room.store_le32(1 + count, table[rest])
      at += 5 + count
      index += 1
    }
  }

  at
}

type DigitCount = Int where 1 <= it <= 7

// Returns a number's text, with its first digit in the lowest byte, and the size of that text.
inline fn significant_digits(number: u32) -> (u64, DigitCount) {
  require number < 10_000_000

  padded = u64(digits_of[number / four_digits]) | (u64(digits_of[number % four_digits]) << 32)
  zeros = min((padded ^ 0x3030_3030_3030_3030).trailing_zeros() / 8, 7)
  (padded >> (8 * zeros), 8 - zeros)
}

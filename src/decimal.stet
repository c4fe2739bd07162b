// Prints page numbers in decimal, four digits at a time.
part proofs/decimal

import ./bitmap { Page }

const four_digits = 10_000

// A separator and the ten digits of the largest page.
const max_page_bytes = 11

// The text of 0000 to 9999, with the first digit in the lowest byte.
const digits_of: List<u32> = List.filled_by(four_digits, n => n.zero_pad(4).bytes.load_le32(0))

// The pages in decimal, with `separator` between them.
pub spec fn joined(pages: [Int], separator: u8) -> [u8] {
  pages.map(page => signed_decimal(page)).join([separator])
}

// The same, with a separator before the first one too.
pub spec fn separated(pages: [Int], separator: u8) -> [u8] {
  last = pages.last() else return []
  separated(pages[..pages.size - 1], separator) + [separator] + signed_decimal(last)
}

pub fn append(edit text: List<u8>, pages: [Page], separator: u8) {
  claim text == old text + joined(pages, separator)

  [first, ..] = pages else return
  text.extend_number(Int(first), 10)

  // The first page's share of the room is for stores that reach past the end of the text.
  start = text.size
  text.grow_by(pages.size * max_page_bytes, 0)
  size = write(pages[1..], separator, edit text[start..])
  text.truncate(start + size)
  proof joins_more(pages[..1], pages[1..], separator)
}

// Puts the separator before each page, and returns the size of the text.
fn write(pages: [Page], separator: u8, edit out: [u8]) -> Size {
  proved require out.size >= (pages.size + 1) * max_page_bytes
  claim result <= out.size and out[..result] == separated(pages, separator)

  table = digits_of[..four_digits]
  var at: Size = 0, index: Size = 0
  while index < pages.size {
    invariant index <= pages.size and at <= index * max_page_bytes
    invariant out[..at] == separated(pages[..index], separator)

    first = pages[index]
    if first < four_digits {
      (digits, count) = significant_digits(first)
      proof after_separator(separator, digits)
      out.store_le64(at, u64(separator) | (digits << 8))

      prove out[at..at + 1 + count] == [separator] + signed_decimal(first)
      at += 1 + count
      index += 1
      continue
    }

    // Sorted pages come in long runs that only differ in their last four digits.
    (digits, count) = significant_digits(first / four_digits)
    prefix = u64(separator) | (digits << 8)
    proof after_separator(separator, digits)
    base = Int(first - first % four_digits)
    while index < pages.size {
      invariant out[..at] == separated(pages[..index], separator)

      rest = pages[index] - base
      if not (0 <= rest < four_digits) { break }
      edit room = out[at..at + 12]
      room.store_le64(0, prefix)
      room.store_le32(1 + count, table[rest])
      proof digits_in_table(rest)
      proof last_four_digits(first / four_digits, rest)
      prove every k in 0..count {
        room[1 + k] == byte_of(prefix, k + 1) == signed_decimal(first / four_digits)[k]
      }

      prove every k in 0..4 { room[1 + count + k] == padded(rest, 4)[k] }
      at += 5 + count
      index += 1
    }
  }

  at
}

type DigitCount = Int where 1 <= it <= 7

// Returns a number's text, with its first digit in the lowest byte, and the size of that text.
inline fn significant_digits(number: u32) -> (u64, DigitCount) {
  require number < 1_000_000
  claim result.1 == signed_decimal(number).size <= 6 and result.0 < 1 << 56
  claim every k in 0..result.1 { byte_of(result.0, k) == signed_decimal(number)[k] }

  eight = u64(digits_of[number / four_digits]) | (u64(digits_of[number % four_digits]) << 32)
  proof eight_digits(number, eight)
  proof without_zeros(eight, 8 - signed_decimal(number).size)
  zeros = min((eight ^ 0x3030_3030_3030_3030).trailing_zeros() / 8, 7)
  (eight >> (8 * zeros), 8 - zeros)
}

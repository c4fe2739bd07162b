part of decimal

pub proof fn joins_more(pages: [Int], more: [Int], separator: u8) {
  require pages.size > 0
  claim joined(pages + more, separator) == joined(pages, separator) + separated(more, separator)

  if more.size > 0 {
    last = more.size - 1
    joins_more(pages, more[..last], separator)
  }
}

// The last `width` digits of a number, with zeros in front if it's short.
spec fn padded(number: Int, width: Int) -> [u8] {
  require number >= 0
  claim result.size == max(width, 0)
  decreases width

  if width <= 0 { [] } else { padded(number / 10, width - 1) + [u8(48 + number % 10)] }
}

// The build works this out, so the proof needn't follow the code that fills the table.
const is_table_right: Bool = has_digits(digits_of)

fn has_digits(table: [u32]) -> Bool {
  table.size == four_digits and every n in 0..four_digits {
    table[n]
      == 0x3030_3030
        + n / 1000
        + n / 100 % 10 * 0x100
        + n / 10 % 10 * 0x1_0000
        + n % 10 * 0x100_0000
  }
}

proof fn bytes_of_digits(word: u32, a: u8, b: u8, c: u8, d: u8) {
  require a < 10, b < 10, c < 10, d < 10
  require word == 0x3030_3030 + Int(a) + Int(b) * 0x100 + Int(c) * 0x1_0000 + Int(d) * 0x100_0000
  claim byte_of(word, 0) == 48 + a and byte_of(word, 1) == 48 + b by bits
  claim byte_of(word, 2) == 48 + c and byte_of(word, 3) == 48 + d by bits
}

proof fn digits_in_table(n: Int) {
  require 0 <= n < four_digits
  claim every k in 0..4 { byte_of(digits_of[n], k) == padded(n, 4)[k] }

  prove is_table_right

  bytes_of_digits(digits_of[n], u8(n / 1000), u8(n / 100 % 10), u8(n / 10 % 10), u8(n % 10))
}

// A padded number is some zeros, and then the number.
proof fn padding_is_zeros(number: Int, width: Int) {
  require 0 <= number < pow10(width), width >= 1

  spec zeros = width - signed_decimal(number).size
  claim 0 <= zeros < width and padded(number, width)[zeros..] == signed_decimal(number)
  claim every k in 0..zeros { padded(number, width)[k] == '0' }
  claim if number > 0 { signed_decimal(number)[0] != '0' } else { zeros == width - 1 }

  decreases width

  if width > 1 { padding_is_zeros(number / 10, width - 1) }
}

proof fn appends_digits(high: Int, low: Int, width: Int) {
  require high >= 0, width >= 0, 0 <= low < pow10(width)

  spec number = high * pow10(width) + low
  claim number >= high
  claim high == 0 or signed_decimal(number) == signed_decimal(high) + padded(low, width)
  claim padded(number, 4 + width) == padded(high, 4) + padded(low, width)

  decreases width

  if width > 0 { appends_digits(high, low / 10, width - 1) }
}

proof fn last_four_digits(high: Int, low: Int) {
  require high >= 0, 0 <= low < four_digits
  claim high == 0
    or signed_decimal(high * four_digits + low) == signed_decimal(high) + padded(low, 4)
  claim padded(high * four_digits + low, 8) == padded(high, 4) + padded(low, 4)

  appends_digits(high, low, 4)
}

proof fn halves_of_word(low: u32, high: u32) {
  claim every k in 0..4 { byte_of(u64(low) | (u64(high) << 32), k) == byte_of(low, k) } by bits
  claim every k in 4..8 {
    byte_of(u64(low) | (u64(high) << 32), k) == byte_of(high, k - 4)
  } by bits
}

proof fn eight_digits(number: u32, eight: u64) {
  require number < 1_000_000
  require eight
    == u64(digits_of[number / four_digits]) | (u64(digits_of[number % four_digits]) << 32)

  spec zeros = 8 - signed_decimal(number).size
  claim 2 <= zeros <= 7 and (zeros == 7 or byte_of(eight, zeros) != '0')
  claim every k in 0..8 {
    byte_of(eight, k) == if k < zeros { '0' } else { signed_decimal(number)[k - zeros] }
  }

  high = number / four_digits
  low = number % four_digits
  digits_in_table(high)
  digits_in_table(low)
  halves_of_word(digits_of[high], digits_of[low])
  prove every k in 0..8 { byte_of(eight, k) == padded(number, 8)[k] }
  padding_is_zeros(number, 8)
}

proof fn without_zeros(eight: u64, zeros: Int) {
  require 1 <= zeros <= 7, zeros == 7 or byte_of(eight, zeros) != '0'
  require every k in 0..8 { k >= zeros or byte_of(eight, k) == '0' }
  claim min((eight ^ 0x3030_3030_3030_3030).trailing_zeros() / 8, 7) == zeros by bits
  claim eight >> (8 * zeros) < 1 << 56 by bits
  claim every k in 0..8 {
    k + zeros >= 8 or byte_of(eight >> (8 * zeros), k) == byte_of(eight, k + zeros)
  } by bits
}

proof fn after_separator(separator: u8, digits: u64) {
  require digits < 1 << 56
  claim byte_of(u64(separator) | (digits << 8), 0) == separator by bits
  claim every k in 0..7 {
    byte_of(u64(separator) | (digits << 8), k + 1) == byte_of(digits, k)
  } by bits
}

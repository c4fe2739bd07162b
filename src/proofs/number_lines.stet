part of number_lines

proof fn counts_newlines(mask: u64, window: [u8], from: Int) {
  require window.size == 64, 0 <= from <= 64
  require every k in 0..64 { has_bit(mask, k) == (k >= from and window[k] == '\n') }
  claim mask.count_ones() == newline_count(window[from..])
  decreases 64 - from

  bits.counting_bits(mask)
  if from < 64 {
    if window[from] == '\n' {
      prove has_bit(mask, from) and masks.first_set_bit(mask) == from
      counts_newlines(masks.clear_first_set_bit(mask), window, from + 1)
    } else {
      counts_newlines(mask, window, from + 1)
    }
  }
}

proof fn numbers_join(text: [u8], pages: [Page], more_text: [u8], more: [Page]) {
  require are_numbers(text, pages), are_numbers(more_text, more)
  claim are_numbers(text + more_text, pages + more)

  lines.blocks_join(text, more_text)
}

spec fn start_of(ends: [u32], line: Int) -> Int {
  require 0 <= line <= ends.size

  if line == 0 { 0 } else { ends[line - 1] + 1 }
}

// From `start` there are some digits, and then a newline at `end`.
spec fn is_digit_line(text: [u8], start: Int, end: Int) -> Bool {
  0 <= start < end < text.size
    and text[end] == '\n'
    and every at in start..end { '0' <= text[at] <= '9' }
}

spec fn are_digit_lines(text: [u8], ends: [u32]) -> Bool {
  every line in 0..ends.size { is_digit_line(text, start_of(ends, line), ends[line]) }
}

// The first `count` pages are the numbers on their lines.
spec fn are_read(text: [u8], ends: [u32], pages: [Page], count: Int) -> Bool {
  0 <= count <= ends.size and count <= pages.size and every line in 0..count {
    start_of(ends, line) <= ends[line] <= text.size
      and text[start_of(ends, line)..ends[line]].parse_digits(10) == Int(pages[line])
  }
}

proof fn lines_of_digits(text: [u8], ends: [u32], count: Int) {
  require are_digit_lines(text, ends), 0 <= count <= ends.size

  spec size = start_of(ends, count)
  claim size <= text.size and is_whole_lines(text[..size])
  claim lines_of(text[..size]).size == count == newline_count(text[..size])
  claim every line in 0..count {
    lines_of(text[..size])[line] == text[start_of(ends, line)..ends[line]]
  }

  if count > 0 {
    lines_of_digits(text, ends, count - 1)
    lines.one_more_line(text, start_of(ends, count - 1), ends[count - 1])
  }
}

proof fn numbers_read(text: [u8], ends: [u32], pages: [Page], count: Int) {
  require are_digit_lines(text, ends), are_read(text, ends, pages, count)
  claim start_of(ends, count) <= text.size
    and are_numbers(text[..start_of(ends, count)], pages[..count])

  lines_of_digits(text, ends, count)
}

// A digit, or a newline that ends a line which isn't blank.
spec fn is_plain(text: [u8], at: Int) -> Bool {
  0 <= at < text.size
    and ('0' <= text[at] <= '9' or (text[at] == '\n' and at > 0 and text[at - 1] != '\n'))
}

spec fn is_plain_until(text: [u8], stop: Int) -> Bool {
  every at in 0..stop { is_plain(text, at) }
}

spec fn are_newlines_until(found: [u64], text: [u8], stop: Int) -> Bool {
  0 <= stop <= 64 * found.size <= text.size and every window in 0..found.size {
    every k in 0..64 {
      has_bit(found[window], k) == (64 * window + k < stop and text[64 * window + k] == '\n')
    }
  }
}

proof fn one_more_window(found: [u64], text: [u8], mask: u64, plain: Int) {
  spec start = 64 * found.size

  require are_newlines_until(found, text, start), start + 64 <= text.size, 0 <= plain <= 64
  require every k in 0..64 { has_bit(mask, k) == (k < plain and text[start + k] == '\n') }

  claim are_newlines_until(found + [mask], text, start + plain)
}

proof fn masks_of_window(newlines: u64, not_digits: u64, is_at_start: u64) {
  require is_at_start <= 1

  spec odd = (not_digits & ~newlines) | (newlines & ((newlines <<% 1) | is_at_start))
  claim every k in 0..64 {
    has_bit(odd, k)
      == if not has_bit(newlines, k) {
        has_bit(not_digits, k)
      } else if k == 0 {
        is_at_start == 1
      } else {
        has_bit(newlines, k - 1)
      }
  } by bits

  claim every k in 0..64 {
    has_bit(newlines & (odd -% 1) & ~odd, k)
      == (has_bit(newlines, k) and k < masks.first_set_bit(odd))
  } by bits

  claim newlines >> 63 == u64(has_bit(newlines, 63)) by bits
}

const are_indexes_right: Bool = counts_up(window_indexes)

fn counts_up(indexes: [u32]) -> Bool {
  indexes.size == max_windows and every at in 0..max_windows { indexes[at] == at }
}

proof fn ends_of_plain_text(text: [u8], found: [u64], stop: Int) {
  require found.size <= max_windows,
    is_plain_until(text, stop),
    are_newlines_until(found, text, stop)

  spec indexes = window_indexes[..found.size]
  spec ends = unpacked(indexes, found)
  claim every index in indexes { index < max_windows }
  claim every end in ends { 0 <= end < stop }
  claim every line in 0..ends.size {
    is_digit_line(text, if line == 0 { 0 } else { ends[line - 1] + 1 }, ends[line])
  }

  prove are_indexes_right
  prove every at in 0..found.size { indexes[at] == at }
  bits.unpacked_ascends(indexes, found)
  prove every end in ends { 0 <= end < stop and text[end] == '\n' } by {
    bits.unpacked_has(indexes, found, end)
  }

  prove every at in 0..stop {
    if text[at] == '\n' { ends.has(at) }
  } by {
    prove has_bit(found[at / 64], at % 64)
    bits.unpacked_has(indexes, found, at)
  }
}

// The number that the low halves of a word's first `count` bytes spell.
spec fn digits_value(bytes: u64, count: Int) -> Int {
  require count <= 8

  if count <= 0 {
    0
  } else {
    10 * digits_value(bytes, count - 1) + byte_of(bytes, count - 1) % 16
  }
}

spec fn lane_of(word: u64, k: Int) -> Int {
  require 0 <= k < 4

  Int((word >> (16 * k)) & 0xffff)
}

proof fn joins_pairs(bytes: u64) {
  spec digits = bytes & 0x0f0f_0f0f_0f0f_0f0f
  spec pairs = (digits *% 10 +% (digits >> 8)) & 0x00ff_00ff_00ff_00ff
  claim digits * 10 + (digits >> 8) < 1 << 64 by bits
  claim lane_of(pairs, 0) == 10 * (byte_of(bytes, 0) % 16) + byte_of(bytes, 1) % 16 by bits
  claim lane_of(pairs, 1) == 10 * (byte_of(bytes, 2) % 16) + byte_of(bytes, 3) % 16 by bits
  claim lane_of(pairs, 2) == 10 * (byte_of(bytes, 4) % 16) + byte_of(bytes, 5) % 16 by bits
  claim lane_of(pairs, 3) == 10 * (byte_of(bytes, 6) % 16) + byte_of(bytes, 7) % 16 by bits
}

proof fn joins_fours(lanes: u64) {
  spec pairs = lanes & 0x00ff_00ff_00ff_00ff
  spec fours = (pairs *% 100 +% (pairs >> 16)) & 0x0000_ffff_0000_ffff
  claim pairs * 100 + (pairs >> 16) < 1 << 64 by bits
  claim fours & 0xffff == 100 * lane_of(pairs, 0) + lane_of(pairs, 1) by bits
  claim fours >> 32 == 100 * lane_of(pairs, 2) + lane_of(pairs, 3) by bits
}

proof fn joins_digits(bytes: u64) {
  spec digits = bytes & 0x0f0f_0f0f_0f0f_0f0f
  spec pairs = (digits * 10 + (digits >> 8)) & 0x00ff_00ff_00ff_00ff
  spec fours = (pairs * 100 + (pairs >> 16)) & 0x0000_ffff_0000_ffff
  claim (fours & 0xffff) * 10_000 + (fours >> 32) == digits_value(bytes, 8)

  joins_pairs(bytes)
  joins_fours(digits *% 10 +% (digits >> 8))
  unfold digits_value(bytes, 8) 9
}

proof fn shift_for_line(bytes: u64, size: Int) {
  require 1 <= size <= 8, size == 8 or byte_of(bytes, size) == '\n'
  require every k in 0..8 { k >= size or '0' <= byte_of(bytes, k) <= '9' }

  spec others = ~bytes & 0x1010_1010_1010_1010
  claim ((others & (0 -% others)).leading_zeros() + 5) & 56 == 64 - 8 * size by bits
}

proof fn moves_bytes(bytes: u64, zeros: Int, k: Int) {
  require 0 <= zeros < 8, 0 <= k < 8
  claim byte_of(bytes <<% (8 * zeros), k)
    == if k < zeros { 0 } else { byte_of(bytes, k - zeros) } by bits
}

proof fn value_of_line(digits: [u8], bytes: u64, count: Int) {
  require 1 <= digits.size <= 8, 0 <= count <= 8
  require every k, digit in digits { '0' <= digit <= '9' and byte_of(bytes, k) == digit }

  spec zeros = 8 - digits.size
  claim digits_value(bytes <<% (8 * zeros), count)
    == value_of_digits(digits[..max(count - zeros, 0)], 10)

  if count > 0 {
    value_of_line(digits, bytes, count - 1)
    moves_bytes(bytes, zeros, count - 1)
  }
}

// What `read_short_lines` makes of one line.
proof fn short_line(text: [u8], start: Int, end: Int, bytes: u64, shift: Int) {
  require is_digit_line(text, start, end), start + 8 <= text.size, bytes == text.load_le64(start)

  spec others = ~bytes & 0x1010_1010_1010_1010

  require shift == ((others & (0 -% others)).leading_zeros() + 5) & 56

  claim shift == 64 - 8 * min(end - start, 8)
  claim if end - start <= 8 {
    text[start..end].parse_digits(10) == digits_value(bytes <<% shift, 8)
  }

  loaded_word_has_bytes(text, start)
  shift_for_line(bytes, min(end - start, 8))
  if end - start <= 8 {
    digits = text[start..end]
    value_of_line(digits, bytes, 8)
    prove digits_value(bytes <<% shift, 8) < 1 << 32
  }
}

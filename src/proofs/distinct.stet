part of distinct

// The first `count` pages, without those that equal the one before.
spec fn without_repeats(sorted: [Page], count: Int) -> [Page] {
  require count <= sorted.size

  if count <= 0 { return [] }
  last = count - 1
  is_new = last == 0 or sorted[last] != sorted[last - 1]
  without_repeats(sorted, last) + if is_new { [sorted[last]] } else { [] }
}

proof fn keeps_one_of_each(sorted: [Page], count: Int) {
  require 0 <= count <= sorted.size, every at in 1..sorted.size { sorted[at - 1] <= sorted[at] }

  spec kept = without_repeats(sorted, count)
  claim is_ascending(kept)
  claim every page in kept { page <= sorted[count - 1] and sorted.has(page) }
  claim every at in 0..count { kept.has(sorted[at]) }

  if count > 0 { keeps_one_of_each(sorted, count - 1) }
}

// The build works this out, so the proof needn't follow the code that fills the table.
const is_table_right: Bool = lists_every_bit(unpack.set_bits_of_byte)

fn lists_every_bit(rows: [[unpack.BitInByte; 8]]) -> Bool {
  rows.size == 256 and every byte in 0..256 {
    every bit in 0..8 {
      (byte >> bit) & 1 == 0 or rows[byte][rank(u8(byte), bit)] == bit
    }
  }
}

proof fn table_has_bit(byte: u8, bit: Int) {
  require 0 <= bit < 8, has_bit(byte, bit)
  claim 0 <= rank(byte, bit) < 8 and unpack.set_bits_of_byte[byte][rank(byte, bit)] == bit

  prove is_table_right

  bits.rank_grows(byte, bit)
}

// The row for the eight pages from `at` on begins with the new ones among the first `done`.
proof fn row_of_new_pages(sorted: [Page], at: Int, is_new: u8, row: [Page; 8], done: Int) {
  require 1 <= at, at + 8 <= sorted.size, 0 <= done <= 8
  require every k in 0..8 { has_bit(is_new, k) == (sorted[at + k] != sorted[at + k - 1]) }
  require every k in 0..8 { row[k] == sorted[at + unpack.set_bits_of_byte[is_new][k]] }
  claim 0 <= rank(is_new, done) <= done and rank(is_new, 8) == is_new.count_ones()
  claim without_repeats(sorted, at + done)
    == without_repeats(sorted, at) + row[..rank(is_new, done)]
  decreases done

  k = max(done - 1, 0)
  bits.rank_grows(is_new, k)
  if done > 0 {
    row_of_new_pages(sorted, at, is_new, row, k)
    if has_bit(is_new, k) { table_has_bit(is_new, k) }
  }
}

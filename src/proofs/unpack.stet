part of unpack

proof fn counting_bits(word: u64) {
  claim (word.count_ones() == 0) == (word == 0) by bits
  claim if word != 0 {
    masks.clear_first_set_bit(word).count_ones() == word.count_ones() - 1
  } by bits
}

// The build works this out, so the proof needn't follow the code that fills the table.
const is_table_right: Bool = lists_every_bit(set_bits_of_byte)

fn lists_every_bit(rows: [[BitInByte; 8]]) -> Bool {
  rows.size == 256 and every byte in 0..256 {
    every bit in 0..8 {
      (byte >> bit) & 1 == 0 or rows[byte][rank(u8(byte), bit)] == bit
    }
  }
}

proof fn table_has_bit(byte: u8, bit: Int) {
  require 0 <= bit < 8, has_bit(byte, bit)
  claim set_bits_of_byte[byte][rank(byte, bit)] == bit

  prove is_table_right
  prove (Int(byte) >> bit) & 1 != 0 by bits
}

// The row that `append_dense` makes for one byte holds that byte's pages.
proof fn row_continues_word(word: u64, first_page: Int, index: Int, byte: u8, row: [Page; 8]) {
  require 0 <= index < 8, byte == u8.wrap(word >> (8 * index))
  require every slot in 0..8 {
    row[slot] == first_page + 8 * index + set_bits_of_byte[byte][slot]
  }

  claim word_pages(word, first_page, 8 * index + 8)
    == word_pages(word, first_page, 8 * index) + row[..byte.count_ones()]

  prove every bit in 0..8 {
    rank(byte, bit + 1) == rank(byte, bit) + Int(has_bit(byte, bit))
  } by bits

  prove every bit in 0..8 {
    if has_bit(byte, bit) { row[rank(byte, bit)] == first_page + 8 * index + bit }
  } by {
    table_has_bit(byte, bit)
  }

  prove every bit in 0..9 {
    word_pages(word, first_page, 8 * index + bit)
      == word_pages(word, first_page, 8 * index) + row[..rank(byte, bit)]
  }
}

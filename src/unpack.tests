import ./bitmap

fn check_word(word: u64) {
  var pages: List<Page> = [7]
  append_pages(edit pages, word, 128)
  expect pages == [7] + bitmap.plain_scan([0, 0, word])
}

test "any word gives the plain scan's pages" (a: u64, b: u64, c: u64) {
  for word in [a, a | b, a & b, a & b & c] { check_word(word) }
}

test "every number of set bits, at either end of the word" {
  check_word(0)
  for shift in 0..64 {
    check_word(u64.max_value() >> shift)
    check_word(u64.max_value() <<% shift)
  }
}

test "every byte, in a dense word" {
  for byte in 0..256 { check_word(0xff00_0000_0000_00ff | (u64(byte) << 24)) }
}

test "the last word of the largest memory" (word: u64) {
  var pages = List<Page>()
  append_pages(edit pages, word, max_pages - 64)
  expect pages.map(page => Page(page - (max_pages - 64))) == bitmap.plain_scan([word])
}

test "a word with one bit, in each position" {
  for bit in 0..64 {
    var pages: List<Page> = [7]
    append_only_page(edit pages, u64(1) << bit, 128)
    expect pages == [7, Page(128 + bit)]
  }
}

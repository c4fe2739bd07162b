part of written

spec fn has_bits_of(words: [u32], writes: [Page]) -> Bool {
  every page: Page {
    writes.has(page) == (page < words.size * 32 and (words[page / 32] >> Int(page % 32)) & 1 == 1)
  }
}

proof fn sets_one_more(words: [u32], writes: [Page], page: Page) {
  require has_bits_of(words, writes), page < words.size * 32

  spec word = words[page / 32]
  spec bit = Int(page % 32)
  claim (~word >> bit) & 1 == Int(not writes.has(page))
  claim has_bits_of(words.with_item_at(page / 32, word | (u32(1) << bit)), writes + [page])
}

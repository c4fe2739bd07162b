fn check(pages: [Page]) {
  packed = Packed.of(pages)
  var listed: List<Page> = [7]
  list_all([packed], edit listed)
  expect listed == pages
  list_all([packed, Packed {}, packed], edit listed)
  expect listed == pages + pages
  expect packed.words.size == Set.of(pages.map(page => page / 64)).size
}

test "scattered pages come back as they were" (pages: Set<Page>) { check(pages.keys().sorted()) }

test "so do close ones, at both ends of the largest memory" (offsets: Set<u8>) {
  first = each(0, bitmap.max_pages - 256)
  check(offsets.keys().sorted().map(offset => Page(first + offset)))
}

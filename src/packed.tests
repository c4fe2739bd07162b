fn check(pages: [Page]) {
  packed = Packed.of(pages)
  var listed: List<Page> = [7]
  list_all([packed], edit listed)
  expect listed == pages
  list_all([packed, Packed {}, packed], edit listed)
  expect listed == pages + pages
  expect count_pages([packed, Packed {}, packed]) == 2 * pages.size
  expect last_page([packed, Packed {}]) == pages.last()
  expect packed.words.size == Set.of(pages.map(page => page / 64)).size
}

test "scattered pages come back as they were" (pages: Set<Page>) { check(pages.keys().sorted()) }

test "close pages come back as they were, at both ends of the largest memory" (offsets: Set<u8>) {
  first = each(0, bitmap.max_pages - 256)
  check(offsets.keys().sorted().map(offset => Page(first + offset)))
}

test "empty words and parts don't hide the last page" {
  expect last_page([Packed([0], [1]), Packed([1, 2], [0b101, 0]), Packed([3], [0])]) == 66
}

fn check(entries: [Page]) {
  var expected = entries.sorted(), scratch = copy entries, pages: List<Page> = [7, 7]
  expected.dedup()
  sort_into(edit scratch, edit pages)
  expect pages == expected
}

test "any entries, with few repeats or many" (entries: List<Page>) {
  check(entries)
  check(entries.map(page => page % 16))
}

test "every pattern of repeats in a row of eight" {
  for is_new in 0..256 {
    var entries: List<Page> = [0]
    for k in 0..19 { entries.push(entries[k] + Page((is_new >> (k % 8)) & 1)) }
    check(entries)
  }
}

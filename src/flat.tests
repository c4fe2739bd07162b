test "a harvest returns each written page once, in order, and the next returns nothing" {
  var flat = Flat(10_000), pages = List<Page>()
  for page in [9999, 64, 0, 63, 4096, 64, 4095] { flat.mark(Page(page)) }
  flat.harvest_all(edit pages)
  expect pages == [0, 63, 64, 4095, 4096, 9999]
  expect flat == Flat(10_000)

  flat.harvest_all(edit pages)
  expect pages == []
}

test "a harvest gives the plain scan's list" (writes: List<u16>) {
  var flat = Flat(8192), pages = List<Page>()
  for write in writes { flat.mark(write % 8192) }
  expected = bitmap.plain_scan(flat.words)
  flat.harvest_all(edit pages)
  expect pages == expected
}

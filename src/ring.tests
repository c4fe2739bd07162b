fn harvest_after(edit ring: Ring, writes: [Page]) -> List<Page> {
  for page in writes { ring.mark(page) }
  var pages: List<Page> = [77]
  ring.harvest(edit pages)
  pages
}

test "a ring that's exactly full hasn't touched the bitmap" {
  var ring = Ring(100, 4)
  for page in [9, 3, 9, 5] { ring.mark(Page(page)) }
  expect not ring.has_overflowed and ring.overflow == Flat(100)
  expect harvest_after(edit ring, []) == [3, 5, 9]
}

test "one more write pushes the oldest page into the bitmap" {
  var ring = Ring(100, 4)
  for page in [8, 3, 9, 5, 1] { ring.mark(Page(page)) }
  expect bitmap.plain_scan(ring.overflow.words) == [8]
  expect harvest_after(edit ring, []) == [1, 3, 5, 8, 9]
  expect not ring.has_overflowed and ring.overflow == Flat(100)
}

test "a page that's in both the ring and the bitmap is returned once" {
  var ring = Ring(100, 1)
  expect harvest_after(edit ring, [7, 7, 2, 7]) == [2, 7]
}

test "slots that are unused, or left from an earlier pass, aren't returned" {
  var ring = Ring(100, 4)
  expect harvest_after(edit ring, []) == []
  expect harvest_after(edit ring, [1, 2, 3, 4, 5, 6, 7, 8, 9]) == [1, 2, 3, 4, 5, 6, 7, 8, 9]
  expect harvest_after(edit ring, [50]) == [50]
  expect harvest_after(edit ring, []) == []
}

fn harvest_after(edit ring: Ring, writes: [Page]) -> List<Page> {
  ring.mark_all(writes)
  var pages: List<Page> = [77]
  ring.harvest_all(edit pages)
  pages
}

fn spilled_pages(ring: Ring) -> List<Page> {
  if ring.overflow is some(bits) { bitmap.plain_scan(bits.words) } else { [] }
}

test "however the writes are split up, the ring holds the latest and the bitmap the rest" (
  pieces: List<List<u8>>,
) {
  var ring = Ring(256, 5), writes = List<Page>()
  for piece in pieces {
    ring.mark_all(piece.map(page => Page(page)))
    writes.append(piece.map(page => Page(page)))
    expect ring.slots[ring.oldest..] + ring.slots[..ring.oldest] == writes.last_items(5)
    expect spilled_pages(ring) == Set.of(writes[..max(writes.size - 5, 0)]).keys().sorted()
  }
}

test "a ring that's exactly full hasn't touched the bitmap" {
  var ring = Ring(100, 4)
  ring.mark_all([9, 3, 9, 5])
  expect not ring.has_overflowed and ring.overflow is none
  expect harvest_after(edit ring, []) == [3, 5, 9]
}

test "one more write pushes the oldest page into the bitmap" {
  var ring = Ring(100, 4)
  ring.mark_all([8, 3, 9, 5, 1])
  expect spilled_pages(ring) == [8]
  expect harvest_after(edit ring, []) == [1, 3, 5, 8, 9]
  expect not ring.has_overflowed and ring.overflow == Summary(100)
}

test "a page that's in both the ring and the bitmap is returned once" {
  var ring = Ring(100, 1)
  expect harvest_after(edit ring, [7, 7, 2, 7]) == [2, 7]
}

test "slots that are unused, or left from an earlier pass, aren't returned" {
  var ring = Ring(100, 4)
  expect harvest_after(edit ring, []) == []
  expect harvest_after(edit ring, [1, 2, 3, 4, 5, 6, 7, 8, 9]) == [1, 2, 3, 4, 5, 6, 7, 8, 9]
  expect harvest_after(edit ring, [50]) == [50]
  expect harvest_after(edit ring, []) == []
}

fn harvest_lowest(edit ring: Ring, limit: PageCount) -> List<Page> {
  var pages: List<Page> = [77]
  ring.harvest_portion(Portion { first: 0, last: 99, limit }, edit pages)
  pages
}

test "a partial harvest frees every slot of its pages, and keeps the other entries in order" {
  var ring = Ring(100, 6)
  ring.mark_all([9, 3, 8, 3, 9, 5])
  expect harvest_lowest(edit ring, 2) == [3, 5]
  expect ring.slots == [9, 8, 9]

  ring.mark_all([1, 2, 4])
  expect not ring.has_overflowed
  ring.mark_all([6])
  expect spilled_pages(ring) == [9]
}

test "a ring stays overflowed until no dirty page is left, and is then as new" {
  var ring = Ring(100, 2)
  ring.mark_all([1, 2, 3])
  expect harvest_lowest(edit ring, 2) == [1, 2] and ring.has_overflowed

  // All that it first pushed out is gone, and what's left would fit in its slots.
  ring.mark_all([4])
  expect harvest_lowest(edit ring, 1) == [3] and ring.has_overflowed
  expect harvest_lowest(edit ring, 1) == [4]
  expect ring == Ring { ..Ring(100, 2), overflow: Summary(100) }
}

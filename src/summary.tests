test "a write sets its word's summary bit, and a harvest clears both levels" {
  var tracker = Summary(10_000), pages = List<Page>()
  for page in [9999, 64, 0, 63, 64, 4095] { tracker.mark(Page(page)) }
  expect tracker.summary == [(1 << 63) | 0b11, 0, 1 << 28]

  tracker.harvest_all(edit pages)
  expect pages == [0, 63, 64, 4095, 9999]
  expect tracker == Summary(10_000)

  tracker.harvest_all(edit pages)
  expect pages == []
}

test "a harvest gives the plain scan's list" (writes: List<u16>) {
  var tracker = Summary(12_288), pages = List<Page>()
  for write in writes { tracker.mark(write % 12_288) }
  for index, word in tracker.words {
    expect (tracker.summary[index / 64] >> (index % 64)) & 1 == if word == 0 { 0 } else { 1 }
  }

  expected = bitmap.plain_scan(tracker.words)
  tracker.harvest_all(edit pages)
  expect pages == expected
}

test "a long run of writes leaves what they would one at a time" {
  writes = List.filled_by(min_long_writes, index => Page(index * index % 300_000))
  var together = Summary(300_000), singly = Summary(300_000)
  together.mark_all(writes)
  for write in writes { singly.mark(write) }
  expect together == singly
}

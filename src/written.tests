test "the check notices a page that's missing, wrong, repeated or out of order" {
  var written = Written(128)
  written.add([70, 3, 70, 9])
  var place: Page = 0
  lowest_three = Request.portion(Portion { first: 0, last: 127, limit: 3 })
  answer = written.start_harvest(each(none, some(lowest_three)), edit place)
  expect written.accepts(answer, [3, 9, 70])
  wrong: List<List<Page>> = [[], [3, 9], [3, 9, 71], [3, 9, 9], [3, 70, 9], [3, 9, 70, 71]]
  for pages in wrong { expect not written.accepts(answer, pages) }
}

test "the check notices two pages that are swapped where its jobs meet" {
  var pages = List.filled_by(pages_per_job + 2, page => Page(page))
  var written = Written(2 * pages_per_job)
  written.add(pages)
  expect written.matches(pages)
  pages.swap(pages_per_job - 1, pages_per_job)
  expect not written.matches(pages)
}

test "the check notices a page that's missing, wrong, repeated or out of order" {
  var written = Written(128)
  written.add([70, 3, 70, 9])
  expect written.matches([3, 9, 70])
  wrong: List<List<Page>> = [[], [3, 9], [3, 9, 71], [3, 9, 9], [3, 70, 9], [3, 9, 70, 71]]
  for pages in wrong { expect not written.matches(pages) }
}

test "the check notices two pages that are swapped where its jobs meet" {
  var pages = List.filled_by(pages_per_job + 2, page => Page(page))
  var written = Written(2 * pages_per_job)
  written.add(pages)
  expect written.matches(pages)
  pages.swap(pages_per_job - 1, pages_per_job)
  expect not written.matches(pages)
}

fn check(pages: [Page]) {
  var text: List<u8> = ['>']
  append(edit text, pages, ' ')
  expect text == ">{pages.map(page => "{page}").join(" ")}".bytes
}

test "any pages print as they do one at a time" (pages: List<Page>) {
  check(pages)
  check(pages.sorted())
}

test "runs that cross each power of ten print in full, in both directions" {
  power = 10.pow(each(1..10))
  run = List.filled_by(20, offset => Page(power - 10 + offset))
  check(run)
  check(run.reversed())
}

test "an empty list prints nothing, and the longest pages print in full" {
  check([])
  check([Page.max_value(); 5])
}

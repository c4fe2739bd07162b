test "a trace keeps the order of its writes, its repeats and its empty passes" {
  expect parse("pages 10\n9\n0\n9\nharvest\nharvest\n4\nharvest\n")
    == Trace { page_count: 10, passes: [[9, 0, 9], [], [4]] }
}

test "comments, blank lines and CR LF are ignored" {
  expect parse("# boot\r\n\r\npages  10\r\n 3 # stack\r\nharvest")
    == Trace { page_count: 10, passes: [[3]] }
}

test "the largest memory" {
  expect parse("pages 4294967296\n4294967295\nharvest").passes == [[4_294_967_295]]
}

test "a trace has to begin with its size" {
  text = each("", "3\nharvest", "harvest", "pages", "pages 0", "pages -1", "pages 4294967297")
  expect parse(text) fails ParseError { line_number: 1, problem: :no_header }
}

test "any other line is refused" {
  line = each("-1", "+1", "1 2", "0x1", "pages 10", "Harvest", "99999999999999999999")
  expect parse("pages 10\n\n{line}\nharvest") fails ParseError {
    line_number: 3,
    problem: :bad_line,
  }
}

test "a page has to be inside memory" {
  expect parse("pages 10\n{each(10, 1 << 32)}\nharvest") fails ParseError {
    line_number: 2,
    problem: :outside_memory,
  }
}

test "a trace that's cut short is refused" {
  expect parse("pages 10\n") fails ParseError { line_number: 1, problem: :unfinished }
  expect parse("pages 10\nharvest\n1\n") fails ParseError { line_number: 3, problem: :unfinished }
}

test "a trace that's written reads back the same" (first: List<Page>, rest: List<List<Page>>) {
  original = Trace { page_count: bitmap.max_pages, passes: [first] + rest }
  var text = List<u8>()
  original.write(bytes => text.extend(bytes))
  expect parse(text) == original
}

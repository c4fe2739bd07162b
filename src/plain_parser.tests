// The plain parser, which takes a whole trace a line at a time. The real one is compared with it.
import ./bitmap { Page, PageCount }
import ./traces { ParseError, Trace }

pub fn parse(text: [u8]) -> Trace {
  var page_count: PageCount? = none, passes = List<List<Page>>(), writes = List<Page>()
  var line_number = 0, last_used_line = 1
  for raw_line in text.split('\n') {
    line_number += 1
    line = raw_line.cut('#').0.trim()
    if line.is_empty() { continue }
    last_used_line = line_number

    if page_count is not some(limit) {
      page_count = parse_header(line) else fail ParseError { line_number, problem: :no_header }
    } else if line == "harvest" {
      passes.push(replace(edit writes, []))
    } else {
      number = line.parse_digits(10) else fail ParseError { line_number, problem: :bad_line }
      if number >= limit { fail ParseError { line_number, problem: :outside_memory } }
      writes.push(Page(number))
    }
  }

  count = page_count else fail ParseError { line_number: last_used_line, problem: :no_header }
  if passes.is_empty() or not writes.is_empty() {
    fail ParseError { line_number: last_used_line, problem: :unfinished }
  }

  Trace { page_count: count, passes }
}

fn parse_header(line: [u8]) -> PageCount? {
  digits = try line.strip_prefix("pages ")
  PageCount.of(try digits.trim().parse_digits(10))
}

// A recorded write trace, and its text format, which README.md describes.
must only panic explicitly

import ./bitmap { Page, PageCount }
import ./decimal

// Each pass holds the writes between two harvests, in the order that they happened.
pub data Trace { page_count: PageCount, passes: List<List<Page>> }

table Problem    | message: LogLine {
  no_header      | "expected `pages N`, with N from 1 to 4294967296"
  bad_line       | "expected a page number or `harvest`"
  outside_memory | "this page is past the end of memory"
  unfinished     | "the trace has to end with `harvest`"
}

pub type ParseError { line_number: Int, problem: Problem }

pub ParseError is Shown {
  fn text(self) -> LogLine { "line {@line_number}: {@problem.message}" }
}

spec fn is_inside(writes: [Page], page_count: Int) -> Bool {
  every page in writes { page < page_count }
}

pub fn parse(text: [u8]) -> Trace {
  claim if succeeds {
    every writes in result.passes { is_inside(writes, result.page_count) }
  }

  var page_count: PageCount? = none, passes = List<List<Page>>(), writes = List<Page>()
  var line_number = 0, last_used_line = 1
  for raw_line in text.split('\n') {
    invariant if page_count is some(limit) {
      is_inside(writes, limit) and every pass in passes { is_inside(pass, limit) }
    } else {
      writes.is_empty() and passes.is_empty()
    }

    line_number += 1
    line = raw_line.cut('#').0.trim()
    if line.is_empty() { continue }
    last_used_line = line_number

    if page_count is not some(limit) {
      page_count = parse_header(line) else fail ParseError { line_number, problem: :no_header }
    } else if line == "harvest" {
      passes.push(replace(edit writes, []))
    } else {
      writes.push(parse_page(line, limit) catch problem {
        fail ParseError { line_number, problem }
      })
    }
  }

  // A trace that was cut short in a pass would otherwise lose those writes without a word.
  count = page_count else fail ParseError { line_number: last_used_line, problem: :no_header }
  if passes.is_empty() or not writes.is_empty() {
    fail ParseError { line_number: last_used_line, problem: :unfinished }
  }

  Trace { page_count: count, passes }
}

fn parse_header(line: [u8]) -> PageCount? {
  digits = try line.strip_prefix("pages ")
  PageCount.of(try digits.trim().parse_digits(10))
}

fn parse_page(line: [u8], page_count: PageCount) -> Page {
  claim if succeeds { result < page_count }

  number = line.parse_digits(10) else fail Problem.bad_line
  if number >= page_count { fail Problem.outside_memory }
  Page(number)
}

pub fn Trace.write<E>(self, add: fn([u8]) fails E) fails E {
  add("pages {@page_count}")
  for writes in @passes {
    for piece in writes.chunks(1 << 14) { add(decimal.text(piece, '\n')) }
    add("\nharvest")
  }

  add("\n")
}

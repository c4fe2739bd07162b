// The plain parser, which takes a whole trace a line at a time. The real one is compared with it.
import ./bitmap { Page, PageCount }
import ./model { Script, Step }
import ./portions { Circuit, Portion, Request }
import ./traces { ParseError, Problem }

pub fn parse(text: [u8]) -> Script {
  var page_count: PageCount? = none, steps = List<Step>(), writes = List<Page>()
  var line_number = 0, last_used_line = 1
  for raw_line in text.split('\n') {
    line_number += 1
    line = raw_line.cut('#').0.trim()
    if line.is_empty() { continue }
    last_used_line = line_number

    words =
      line.split_where(byte => byte == ' ' or byte == '\t').filter(word => not word.is_empty())
    if page_count is not some(limit) {
      page_count = parse_header(words) else fail ParseError { line_number, problem: :no_header }
    } else if words[0] == "harvest" {
      request = parse_request(words[1..], limit) catch problem {
        fail ParseError { line_number, problem }
      }

      steps.push(Step { writes: replace(edit writes, []), request })
    } else {
      number = line.parse_digits(10) else fail ParseError { line_number, problem: :bad_line }
      if number >= limit { fail ParseError { line_number, problem: :outside_memory } }
      writes.push(Page(number))
    }
  }

  count = page_count else fail ParseError { line_number: last_used_line, problem: :no_header }
  if steps.is_empty() or not writes.is_empty() {
    fail ParseError { line_number: last_used_line, problem: :unfinished }
  }

  Script { page_count: count, steps }
}

fn parse_header(words: [[u8]]) -> PageCount? {
  if words[0] != "pages" { return none }
  [digits] =
    words[1..].map(word => word.trim()).filter(word => not word.is_empty()) else return none
  PageCount.of(try digits.parse_digits(10))
}

fn parse_request(words: [[u8]], page_count: PageCount) -> Request? {
  if words.is_empty() { return none }
  if words is ["next", digits] {
    count = number_of(digits)
    if count < 1 or count > 4_294_967_296 { fail Problem.bad_limit }
    return Request.next(Circuit { page_count, limit: count })
  }

  var range = words, limit = bitmap.max_pages, first = 0, last = page_count - 1
  if words.size >= 2 and words[words.size - 2] == "limit" {
    range = words[..words.size - 2]
    limit = number_of(words[words.size - 1])
  }

  if not range.is_empty() {
    [a, b] = range else fail Problem.bad_harvest
    (first, last) = (number_of(a), number_of(b))
  }

  if last >= page_count { fail Problem.range_outside_memory }
  if first > last { fail Problem.backward_range }
  if limit < 1 or limit > 4_294_967_296 { fail Problem.bad_limit }
  Request.portion(Portion { first: Page(first), last: Page(last), limit })
}

fn number_of(word: [u8]) -> Int {
  if not word.all(byte => byte.is_digit()) { fail Problem.bad_harvest }
  word.parse_digits(10) else Int.max_value()
}

// The parser for a trace's text, whose format README.md describes.
//
// The text is parsed in blocks of whole lines. Any core can parse a block, and a `Parser` then puts
// the blocks together in order. It passes their writes and harvests on to a listener.
part proofs/traces

import ./bitmap { Page, PageCount, max_pages }
import ./grammar { Reading }
import ./history { History }
import ./lines { is_whole_lines, lines_of, newline_count }
import ./listeners { Listener }
import ./number_lines
import ./portions { Circuit, Portion, Request }

pub table Problem      | message: LogLine {
  no_header            | "expected `pages N`, with N from 1 to 4294967296"
  bad_line             | "expected a page number or `harvest`"
  outside_memory       | "this page is past the end of memory"
  bad_harvest          | "expected `harvest`, `harvest A B`, `harvest limit N`, `harvest A B limit N` or `harvest next N`"
  range_outside_memory | "this range goes past the end of memory"
  backward_range       | "this range's first page is above its last"
  bad_limit            | "the limit has to be from 1 to 4294967296"
  unfinished           | "the trace has to end with `harvest`"
}

pub data ParseError { line_number: Int, problem: Problem }

pub ParseError is Shown {
  fn text(self) -> LogLine { "line {@line_number}: {@problem.message}" }
}

// What's left of a line without its comment and spaces.
fn content(line: [u8]) -> [u8] { line.cut('#').0.trim() }

// What follows the keyword and one space or tab, or none if the line doesn't begin with those.
fn after_keyword(line: [u8], keyword: [u8]) -> [u8]? {
  rest = try line.strip_prefix(keyword)
  rest.strip_prefix(" ") else rest.strip_prefix("\t")
}

pub data Header { page_count: PageCount, line_number: Size }

// Reads lines up to the first that isn't blank.
pub fn read_header<E>(next_line: fn() -> List<u8>? fails E | ParseError) -> Header {
  var line_number: Size = 0
  while next_line() is some(raw_line) {
    line_number = add_lines(line_number, 1)
    line = content(raw_line)
    if line.is_empty() { continue }
    page_count = parse_header(line) else fail ParseError { line_number, problem: :no_header }
    return Header { page_count, line_number }
  }

  fail ParseError { line_number: 1, problem: :no_header }
}

fn parse_header(line: [u8]) -> PageCount? {
  digits = try after_keyword(line, "pages")
  PageCount.of(try digits.trim().parse_digits(10))
}

// Some lines from after the header. Its line numbers count from its own start.
pub type Block {
  pub readonly page_count: PageCount,
  pub readonly lines: ProofOnly<List<List<u8>>>,
  writes: List<Page>,
  pass_ends: List<Size> = [],     // how many of the writes come before each harvest
  requests: List<Request?> = [],  // what each harvest asks for, if it's partial
  line_count: Size = 0,
  last_write_line: Size = 0,
  problem: Problem? = none,  // what's wrong with the last line that was counted
}
  claim @holds(@writes, grammar.read(@lines, @page_count))
  claim every page in @writes { page < @page_count }
  claim @requests.size == @pass_ends.size

spec fn Block.holds(self, writes: [Page], reading: Reading) -> Bool {
  lays_out(writes, @pass_ends, reading.history)
    and @requests == reading.history.passes.map(pass => pass.request)
    and @problem == reading.problem
    and @line_count == reading.line_count
    and @last_write_line == reading.last_write_line
}

pub fn parse_block(text: [u8], page_count: PageCount) -> Block {
  claim result.lines == lines_of(text) and result.page_count == page_count
  claim never panics
  claim terminates

  var block = Block {
    page_count,
    lines: proof_only(lines_of(text)),
    writes: List.filled(number_lines.count_newlines(text) + 1, Page(0)),
  }

  var at: Size = 0, write_count: Size = 0
  while at < text.size {
    invariant at <= text.size + 1 and (at > text.size or is_whole_lines(text[..at]))
    invariant write_count <= block.line_count
      and write_count <= block.writes.size == newline_count(text) + 1
    invariant block.holds(
      block.writes[..write_count],
      grammar.read(lines_of(text[..min(at, text.size)]), page_count),
    )
    invariant every write in 0..write_count { block.writes[write] < page_count }

    spec before = grammar.read(lines_of(text[..at]), page_count).history
    spec earlier = block.writes[..write_count]
    proof counts_lines(text, at)
    (count, size) = number_lines.read(text[at..], page_count, edit block.writes[write_count..])
    spec fast = block.writes[write_count..][..count]
    proof reads_fast_lines(text, at, size, fast, page_count)
    proof lays_out_writes(earlier, block.pass_ends, before, fast)
    prove earlier + fast == block.writes[..write_count + count]
    at += size
    write_count += count
    block.line_count += count
    if count > 0 { block.last_write_line = block.line_count }

    // The fast path always leaves a line.
    spec so_far = grammar.read(lines_of(text[..at]), page_count)
    spec writes = block.writes[..write_count]
    prove block.holds(writes, so_far)
    proof counts_lines(text, at)
    proof reads_slow_line(text, at, page_count)
    raw_line = text[at..].cut('\n').0
    at += raw_line.size + 1
    block.line_count += 1
    line = content(raw_line)
    if is_harvest(line) {
      request = parse_harvest(line, page_count) catch problem {
        block.problem = problem
        break
      }

      proof lays_out_harvest(writes, block.pass_ends, so_far.history, write_count, request)
      block.pass_ends.push(write_count)
      block.requests.push(request)
    } else if not line.is_empty() {
      block.writes[write_count] = parse_page(line, page_count) catch problem {
        block.problem = problem
        break
      }

      proof lays_out_writes(writes, block.pass_ends, so_far.history, [block.writes[write_count]])
      prove block.writes[..write_count + 1] == writes + [block.writes[write_count]]
      write_count += 1
      block.last_write_line = block.line_count
    }
  }

  prove block.holds(block.writes[..write_count], grammar.read(lines_of(text), page_count))
  block.writes.truncate(write_count)
  block
}

fn is_harvest(line: [u8]) -> Bool {
  line == "harvest" or after_keyword(line, "harvest") is not none
}

// Returns none for a plain harvest.
fn parse_harvest(line: [u8], page_count: PageCount) -> Request? {
  proved require is_harvest(line)

  parse_request(try after_keyword(line, "harvest"), page_count)
}

fn parse_request(text: [u8], page_count: PageCount) -> Request {
  claim same as grammar.request_in

  // `words` would split at these two as well. A long line isn't worth making a list of.
  if text.has('\r') or text.has('\x0c') or text.words().count() > 4 { fail Problem.bad_harvest }
  (first, last, limit) = match text.words().list() {
    ["next", n] => return :next(Circuit { page_count, limit: checked_limit(parse_number(n)) })
    ["limit", n] => (0, page_count - 1, parse_number(n))
    [a, b] => (parse_number(a), parse_number(b), max_pages)
    [a, b, "limit", n] => (parse_number(a), parse_number(b), parse_number(n))
    else => fail Problem.bad_harvest
  }

  if last >= page_count { fail Problem.range_outside_memory }
  if first > last { fail Problem.backward_range }
  :portion(Portion { first: Page(first), last: Page(last), limit: checked_limit(limit) })
}

fn checked_limit(limit: Int) -> PageCount { PageCount.of(limit) else fail Problem.bad_limit }

// One with too many digits comes out too large, and so is refused for that reason.
fn parse_number(word: [u8]) -> Int { word.parse_size_clamped() else fail Problem.bad_harvest }

fn parse_page(line: [u8], page_count: PageCount) -> Page {
  claim if succeeds { result < page_count }

  number = line.parse_digits(10) else fail Problem.bad_line
  if number >= page_count { fail Problem.outside_memory }
  Page(number)
}

// `unfinished_line` is the line to blame if the trace ends here, or none if it may.
pub type Parser<L: Listener> {
  pub readonly header: Header,
  listener: L,
  line_count: Size,
  unfinished_line: Int?,
  lines: ProofOnly<List<List<u8>>> = proof_only([]),  // those of all the blocks so far
}
  claim @reading().problem is none and @listener.history() == @reading().history
  claim @listener.page_count() == @header.page_count
  claim @line_count == @header.line_number + @lines.size
  claim (@unfinished_line is none) == @reading().history.is_finished()
  claim if @unfinished_line is some(line) {
    line == @header.line_number + @reading().last_write_line
  }

spec fn Parser.reading<L: Listener>(self) -> Reading { grammar.read(@lines, @header.page_count) }

pub fn Parser.new<L: Listener>(header: Header, take listener: L) -> Parser<L> {
  proved require listener.page_count() == header.page_count, listener.history() == History {}
  claim result.header == header and result.lines == []

  Parser { header, listener, line_count: header.line_number, unfinished_line: header.line_number }
}

pub fn Parser.add<L: Listener>(edit self, block: Block) {
  proved require block.page_count == @header.page_count
  spec whole = grammar.read(old @lines + block.lines, block.page_count)
  claim @header == old @header
  claim if whole.problem is some(problem) {
    fails error
      and error.problem == problem
      and error.line_number == @header.line_number + whole.line_count
  } else {
    succeeds and @lines == old @lines + block.lines
  }

  spec told = grammar.read(block.lines, block.page_count).history
  proof grammar.reads_apart(@lines, block.lines, block.page_count)
  proof grammar.stays_in_memory(block.lines, block.page_count)
  line_count = add_lines(@line_count, block.line_count)
  if block.problem is some(problem) { fail ParseError { line_number: line_count, problem } }

  var start: Size = 0
  for pass, end in block.pass_ends {
    invariant start == start_of(block.pass_ends, pass)
      and @listener.page_count() == @header.page_count
    invariant @listener.history() == (old @listener).history().with_passes(told.passes[..pass])
    invariant @unfinished_line == if pass == 0 { old @unfinished_line } else { none }

    @listener.add_writes(block.writes[start..end])
    prove block.requests[pass] == told.passes[pass].request
    @listener.end_pass(block.requests[pass])
    @unfinished_line = none
    start = end
  }

  if start < block.writes.size {
    @listener.add_writes(block.writes[start..])
    @unfinished_line = @line_count + block.last_write_line
  }

  @line_count = line_count
  @lines = proof_only(@lines + block.lines)
}

fn add_lines(count: Size, more: Size) -> Size {
  Size.of(count + more) else panic("no trace has 2^56 lines")
}

pub fn Parser.finish<L: Listener>(take self) -> L {
  claim if @reading().history.is_finished() {
    succeeds and result.history() == @reading().history
  } else {
    fails error
      and error.problem is :unfinished
      and error.line_number == @header.line_number + @reading().last_write_line
  }

  // A trace that was cut short in a pass would otherwise lose those writes without a word.
  if @unfinished_line is some(line_number) { fail ParseError { line_number, problem: :unfinished } }
  @listener
}

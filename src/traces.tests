import sim
import ./collector { Collector, Outcome }
import ./model { Script, Step }
import ./plain_parser
import ./sweep { Sweep }

// Parses the lines after the header in blocks of `block_lines`.
fn parse(text: [u8], block_lines: Size = 1000) -> Script {
  lines = text.split_inclusive('\n')
  var used = 0
  header = read_header(() => {
    line = try lines.get(used)
    used += 1
    copy line
  })

  var parser = Parser(header, Collector(header.page_count))
  for block in lines[used..].chunks(block_lines) {
    parser.add(parse_block(concat(block), header.page_count))
  }

  parser.finish().script
}

test "a trace keeps the order of its writes, its repeats and its empty passes" {
  expect parse("pages 10\n9\n0\n9\nharvest\nharvest\n4\nharvest\n")
    == Script { page_count: 10, steps: [Step { writes: [9, 0, 9] }, Step {}, Step { writes: [4] }] }
}

test "comments, blank lines and CR LF are ignored" {
  expect parse("# boot\r\n\r\npages  10\r\n 3 # stack\r\nharvest")
    == Script { page_count: 10, steps: [Step { writes: [3] }] }
}

test "the last page of the largest memory is accepted" {
  expect parse("pages 4294967296\n4294967295\nharvest").steps == [Step { writes: [4_294_967_295] }]
}

test "a trace has to begin with its size" {
  text = each("", "3\nharvest", "harvest", "pages", "pages 0", "pages -1", "pages 4294967297")
  expect parse(text) fails ParseError { line_number: 1, problem: :no_header }
}

test "only a space or a tab can end the word `pages`" {
  gap = each("", "\r", "\x0c", "_")
  expect parse("pages{gap}10\nharvest") fails ParseError { line_number: 1, problem: :no_header }
}

test "a CR or a form feed may follow the space after `pages`" {
  expect parse("pages {each("\r", "\x0c")}10\nharvest").page_count == 10
}

test "a line that's neither a page number nor a harvest is refused" {
  line = each("-1", "+1", "1 2", "0x1", "pages 10", "Harvest", "99999999999999999999")
  expect parse("pages 10\n\n{line}\nharvest") fails ParseError {
    line_number: 3,
    problem: :bad_line,
  }
}

test "a page has to be inside memory" {
  expect parse("pages 10\n{each(10, 1 << 32)}\nharvest") fails ParseError {
    line_number: 2,
    problem: :outside_memory,
  }
}

test "a range, a limit or both are read, with any spaces and tabs" {
  (line, first, last, limit) = each(
    ("harvest 0 9", 0, 9, 1 << 32),
    ("harvest limit 1", 0, 9, 1),
    ("harvest 7 7 limit 4294967296", 7, 7, 1 << 32),
    ("\tharvest\t02 \t 5\tlimit  003# soon\r", 2, 5, 3),
  )
  portion = Portion { first: Page(first), last: Page(last), limit }
  expect parse("pages 10\n1\n{line}").steps
    == [Step { writes: [1], request: Request.portion(portion) }]
}

test "`harvest next` is read, with any spaces and tabs" {
  (line, limit) = each(
    ("harvest next 1", 1),
    ("harvest next 4294967296", 1 << 32),
    ("\tharvest\tnext \t 003# soon\r", 3),
  )
  request = Request.next(Circuit { page_count: 10, limit })
  expect parse("pages 10\n1\n{line}").steps == [Step { writes: [1], request }]
}

fn some_gap() -> Text {
  List.filled_by(1 + Sim.below(4), _ => sim.one_of([" ", "\t"])).join("")
}

test "on every kind of line, any run of spaces and tabs is as good as one space" (_seed: u8) {
  text = " pages 10 \n 1 # one\nharvest 0 9\nharvest limit 2\nharvest 1 2 limit 3\n"
    + "harvest next 4\n harvest \n"
  spaced = text.split(' ').map(word => "{word}{some_gap()}").join("")
  expect parse(spaced) == parse(text)
  check_against_plain(spaced, 1)
}

test "a bad harvest is refused with a reason that fits" {
  huge = "9".repeat(30)
  bad_forms: List<Text> = [
    "1", "1 2 3", "limit", "1 limit 2", "limit 2 1 3", "1 2 limit", "1 2 Limit 3", "1 2 limit 3 4",
    "+1 2", "-1 2", "1 0x2", "limit 1_0", "1\r2", "1\x0c2", "limit limit",
    "next", "next 1 2", "next -1", "Next 1", "next1", "next\r1", "1 next", "1 2 next 3",
    "next 1 limit 2", "limit 1 next 2", "next limit 2",
  ]
  (endings, problem): (List<Text>, Problem) = each(
    (bad_forms, :bad_harvest),
    (["0 10", "10 10 limit 1", "0 4294967296", "0 {huge}"], :range_outside_memory),
    (["9 8", "4294967296 1", "{huge} 1 limit 1"], :backward_range),
    (["limit 0", "1 2 limit 4294967297", "limit {huge}"], :bad_limit),
    (["next 0", "next 4294967297", "next {huge}"], :bad_limit),
  )
  for ending in endings {
    expect (Outcome.accepted(parse("pages 10\n\nharvest {ending}\nharvest")) catch e {
      :refused(e)
    }) == :refused(ParseError { line_number: 3, problem })
  }
}

test "any words after `harvest` parse as the plain parser has it" (_seed: u8) {
  var line = "harvest"
  for _ in 0..sim.one_of([1, 2, 2, 2, 3, 4, 4, 4, 5]) {
    line.add(sim.one_of([" ", " ", " ", " ", "\t", " \t", "", "\r", "#"]))
    line.add(sim.one_of([
      "limit", "limit", "next", "0", "5", "9", "10", "4294967296", "4294967297",
    ]))
  }

  check_against_plain("pages 10\n{line}\n", 1)
}

test "a trace that's cut short is refused" {
  expect parse("pages 10\n") fails ParseError { line_number: 1, problem: :unfinished }
  expect parse("pages 10\nharvest\n1\n") fails ParseError { line_number: 3, problem: :unfinished }
}

test "a trace that's written reads back the same" (first: List<Page>, rest: List<List<Page>>) {
  original = Sweep { page_count: bitmap.max_pages, passes: [first] + rest }
  var text = List<u8>()
  original.write(bytes => text.extend(bytes))
  expect parse(text) == Script.of(original)
}

fn check_against_plain(text: [u8], block_lines: Size) {
  outcome = Outcome.accepted(parse(text, block_lines)) catch e { :refused(e) }
  expect outcome == (Outcome.accepted(plain_parser.parse(text)) catch e { :refused(e) })
}

const odd_lines: List<Text> = [
  "harvest",
  "harvest # done",
  "",
  " ",
  "# 12",
  "7\r",
  " 7",
  "7 ",
  "7#8",
  "0000000000000007",
  "00000000000000007",
  "1/",
  "1:",
  "1 2",
  "4294967296",
  "9999999999999999",
  "99999999999999999999",
  "harvest 3 9",
  "harvest\tlimit 2#",
  "harvest 0 12345 limit 1",
  "harvest 3",
  "harvest limit 0",
  "harvest next 2",
]

test "long traces with odd lines in them parse as the plain parser has it" (size: u8) {
  page_count = sim.one_of([10, 12_345, 1 << 24, 100_000_001, 1 << 32])
  var text = "{sim.one_of(["", "#\n\n"])}pages {page_count}\n"
  for _ in 0..size {
    if Sim.below(30) == 0 { text.add("{sim.one_of(odd_lines)}\n") }
    text.add("{Sim.below(page_count) >> sim.one_of([0, 0, 4, 12, 28])}\n")
  }

  text.add(sim.one_of(["harvest\n", "harvest", "harvest\n\n#", "", "\n\n"]))
  trace(text)
  check_against_plain(text, sim.one_of([1, 25, 1000]))
}

test "each odd line parses as the plain parser has it, at each place in the fast path's window" {
  odd = each(odd_lines)
  for place in 0..35 {
    before = "{if place % 2 == 0 { "1" } else { "11" }}\n{"2\n".repeat(place)}"
    check_against_plain("pages 4294967296\n{before}{odd}\n{"1234567\n".repeat(20)}harvest", 1000)
  }
}

test "the fast path takes pages of every length, up to the first that's outside memory" {
  page_count = each(1, 10, 100_000_000, 100_000_001, 1 << 32)
  text = "{"{page_count - 1}\n".repeat(40)}{page_count}\n{"0\n".repeat(80)}"
  var pages = List.filled(200, Page(0))
  (count, _) = number_lines.read(text, page_count, edit pages)
  expect pages[..count] == List.filled(40, Page(page_count - 1))
}

test "any bytes after a header parse as the plain parser has it" (bytes: List<u8>) {
  check_against_plain(concat(["pages 1000\n", bytes, "\nharvest"]), 1000)
}

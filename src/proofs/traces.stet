part of traces

spec fn start_of(pass_ends: [Size], pass: Int) -> Int {
  require 0 <= pass <= pass_ends.size

  if pass == 0 { 0 } else { pass_ends[pass - 1] }
}

// `writes` has all of the history's writes, and `pass_ends` says where each of its passes ends.
spec fn lays_out(writes: [Page], pass_ends: [Size], history: History) -> Bool {
  history.passes.size == pass_ends.size
    and (every pass in 0..pass_ends.size {
      start_of(pass_ends, pass) <= pass_ends[pass] <= writes.size
        and history.passes[pass].writes == writes[start_of(pass_ends, pass)..pass_ends[pass]]
    })
    and start_of(pass_ends, pass_ends.size) <= writes.size
    and history.pending == writes[start_of(pass_ends, pass_ends.size)..]
}

proof fn lays_out_writes(writes: [Page], pass_ends: [Size], history: History, more: [Page]) {
  require lays_out(writes, pass_ends, history)
  claim lays_out(writes + more, pass_ends, history.with_writes(more))
}

proof fn lays_out_harvest(
  writes: [Page],
  pass_ends: [Size],
  history: History,
  count: Size,
  request: Request?,
) {
  require lays_out(writes, pass_ends, history), count == writes.size
  claim lays_out(writes, pass_ends + [count], history.with_harvest(request))
}

// The fast path has taken `size` bytes from `at` on, and has left a line that ends at `end`.
proof fn reads_fast_lines(text: [u8], at: Int, size: Int, pages: [Page], page_count: PageCount) {
  require 0 <= at, 0 <= size, at + size <= text.size, is_whole_lines(text[..at])
  require number_lines.are_numbers(text[at..][..size], pages),
    every page in pages { page < page_count }

  spec before = grammar.read(lines_of(text[..at]), page_count)

  require before.problem is none

  claim is_whole_lines(text[..at + size]) and pages.size <= size
  claim grammar.read(lines_of(text[..at + size]), page_count) == Reading {
    history: before.history.with_writes(pages),
    line_count: before.line_count + pages.size,
    last_write_line: if pages.is_empty() {
      before.last_write_line
    } else {
      before.line_count + pages.size
    },
  }

  fast = text[at..][..size]
  lines.blocks_join(text[..at], fast)
  lines.blocks_join(fast, [])
  grammar.reads_numbers(lines_of(text[..at]), lines_of(fast), pages, page_count)
}

proof fn reads_slow_line(text: [u8], at: Int, page_count: PageCount) {
  require 0 <= at < text.size, is_whole_lines(text[..at])

  spec before = grammar.read(lines_of(text[..at]), page_count)

  require before.problem is none

  spec line = text[at..].cut('\n').0
  spec next = at + line.size + 1
  spec after = grammar.read(lines_of(text[..min(next, text.size)]), page_count)
  claim next <= text.size + 1 and (next > text.size or is_whole_lines(text[..next]))
  claim after == before.with_line(line, page_count)
  claim if after.problem is not none { grammar.read(lines_of(text), page_count) == after }

  lines.one_more_line(text, at, at + line.size)
  if next <= text.size and after.problem is not none {
    lines.blocks_join(text[..next], text[next..])
    grammar.stops_at_problem(lines_of(text[..next]), lines_of(text[next..]), page_count)
  } else if next > text.size {}
}

// The lines that have been read leave room for those that haven't.
proof fn counts_lines(text: [u8], at: Int) {
  require 0 <= at <= text.size, is_whole_lines(text[..at])
  claim lines_of(text[..at]).size + newline_count(text[at..]) == newline_count(text) <= text.size
  claim lines_of(text[..at]).size <= at

  lines.blocks_join(text[..at], text[at..])
}

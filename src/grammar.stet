// What the lines after a trace's header mean, one at a time. This is only for claims and proofs.
import ./bitmap { Page, PageCount }
import ./history { History }
import ./traces { Problem }

// Reading stops at the first problem, whose line is the last that's counted.
pub spec data Reading {
  history: History = History {},
  line_count: Int = 0,
  last_write_line: Int = 0,
  problem: Problem? = none,
}

pub spec fn read(lines: [[u8]], page_count: PageCount) -> Reading {
  claim 0 <= result.last_write_line <= result.line_count <= lines.size
  claim result.problem is not none or result.line_count == lines.size
  claim result.history.pending.is_empty() or result.last_write_line > 0
  claim result.history != History {} or result.last_write_line == 0

  last = lines.last() else return Reading {}
  before = read(lines[..lines.size - 1], page_count)
  if before.problem is none { before.with_line(last, page_count) } else { before }
}

pub spec fn Reading.with_line(self, raw_line: [u8], page_count: PageCount) -> Reading {
  line = raw_line.cut('#').0.trim()
  next = Reading { ..self, line_count: @line_count + 1 }
  if line.is_empty() { return next }
  if line == "harvest" {
    return Reading { ..next, history: @history.with_harvest(none) }
  }

  number = line.parse_digits(10) else return Reading { ..next, problem: :bad_line }
  if number >= page_count { return Reading { ..next, problem: :outside_memory } }
  Reading {
    ..next,
    history: @history.with_writes([Page(number)]),
    last_write_line: next.line_count,
  }
}

// No page of a trace is outside memory.
pub proof fn stays_in_memory(lines: [[u8]], page_count: PageCount) {
  spec history = read(lines, page_count).history
  claim every page in history.pending { page < page_count }
  claim every pass in history.passes {
    every page in pass.writes { page < page_count }
  }

  if lines.size > 0 { stays_in_memory(lines[..lines.size - 1], page_count) }
}

// Nothing after a problem matters.
pub proof fn stops_at_problem(lines: [[u8]], more: [[u8]], page_count: PageCount) {
  require read(lines, page_count).problem is not none
  claim read(lines + more, page_count) == read(lines, page_count)

  if more.size > 0 { stops_at_problem(lines, more[..more.size - 1], page_count) }
}

// Some later lines can be read by themselves, and joined on afterward.
pub proof fn reads_apart(lines: [[u8]], more: [[u8]], page_count: PageCount) {
  spec first = read(lines, page_count)
  spec later = read(more, page_count)

  require first.problem is none

  claim read(lines + more, page_count) == Reading {
    history: first.history.then(later.history),
    line_count: first.line_count + later.line_count,
    last_write_line: if later.last_write_line == 0 {
      first.last_write_line
    } else {
      first.line_count + later.last_write_line
    },
    problem: later.problem,
  }

  if more.size > 0 {
    last = more.size - 1
    reads_apart(lines, more[..last], page_count)
    prove (lines + more)[..lines.size + last] == lines + more[..last]
    so_far = read(more[..last], page_count).history
    prove first.history.then(so_far.with_harvest(none))
      == first.history.then(so_far).with_harvest(none)
    prove every page: Page {
      first.history.then(so_far.with_writes([page]))
        == first.history.then(so_far).with_writes([page])
    }
  } else {
    prove lines + more == lines
  }
}

proof fn digits_are_a_write(line: [u8]) {
  require line.parse_digits(10) is not none
  claim line.cut('#').0.trim() == line and not line.is_empty() and line != "harvest"
}

// Lines that are only digits add just their numbers.
pub proof fn reads_numbers(lines: [[u8]], more: [[u8]], pages: [Page], page_count: PageCount) {
  require more.size == pages.size, read(lines, page_count).problem is none
  require every at, page in pages { more[at].parse_digits(10) == Int(page) and page < page_count }

  spec before = read(lines, page_count)
  claim read(lines + more, page_count) == Reading {
    history: before.history.with_writes(pages),
    line_count: lines.size + more.size,
    last_write_line: if more.is_empty() { before.last_write_line } else { lines.size + more.size },
  }

  if more.size > 0 {
    last = more.size - 1
    reads_numbers(lines, more[..last], pages[..last], page_count)
    prove (lines + more)[..lines.size + last] == lines + more[..last]
    digits_are_a_write(more[last])
    prove before.history.pending + pages[..last] + [pages[last]] == before.history.pending + pages
  }
}

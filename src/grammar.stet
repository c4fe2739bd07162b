// What the lines after a trace's header mean, one at a time. This is only for claims and proofs.
import ./bitmap { Page, PageCount, max_pages }
import ./history { History }
import ./portions { Circuit, Portion, Request }
import ./traces { Problem }

// Reading stops at the first problem, whose line is the last that's counted.
pub spec data Reading {
  history: History = History {},
  line_count: Int = 0,
  last_write_line: Int = 0,
  problem: Problem? = none,
}

pub spec fn read(lines: [[u8]], page_count: PageCount) -> Reading {
  claim 0 <= result.last_write_line <= result.line_count <= lines.size
  claim result.problem is not none or result.line_count == lines.size
  claim result.history.pending.is_empty() or result.last_write_line > 0
  claim result.history != History {} or result.last_write_line == 0

  last = lines.last() else return Reading {}
  before = read(lines[..lines.size - 1], page_count)
  if before.problem is none { before.with_line(last, page_count) } else { before }
}

pub spec fn Reading.with_line(self, raw_line: [u8], page_count: PageCount) -> Reading {
  line = raw_line.cut('#').0.trim()
  next = Reading { ..self, line_count: @line_count + 1 }
  if line.is_empty() { return next }
  if line == "harvest" {
    return Reading { ..next, history: @history.with_harvest(none) }
  }

  if line.starts_with("harvest ") or line.starts_with("harvest\t") {
    request = request_in(line[8..], page_count) catch problem { return Reading { ..next, problem } }

    return Reading { ..next, history: @history.with_harvest(request) }
  }

  number = line.parse_digits(10) else return Reading { ..next, problem: :bad_line }
  if number >= page_count { return Reading { ..next, problem: :outside_memory } }
  Reading {
    ..next,
    history: @history.with_writes([Page(number)]),
    last_write_line: next.line_count,
  }
}

// What follows the word `harvest`. Only spaces and tabs separate its words.
pub spec fn request_in(text: [u8], page_count: PageCount) -> Request fails Problem {
  claim if succeeds { result.fits(page_count) }

  if text.has('\r') or text.has('\x0c') { fail :bad_harvest }
  words = text.word_list()
  if words.size == 2 and words[0] == "next" {
    count = number_in(words[1])
    if not (1 <= count <= max_pages) { fail :bad_limit }
    return :next(Circuit { page_count, limit: count })
  }

  (first, last, limit) = if words.size == 2 and words[0] == "limit" {
    (0, page_count - 1, number_in(words[1]))
  } else if words.size == 2 {
    (number_in(words[0]), number_in(words[1]), max_pages)
  } else if words.size == 4 and words[2] == "limit" {
    (number_in(words[0]), number_in(words[1]), number_in(words[3]))
  } else {
    fail :bad_harvest
  }

  if last >= page_count { fail :range_outside_memory }
  if first > last { fail :backward_range }
  if not (1 <= limit <= max_pages) { fail :bad_limit }
  :portion(Portion { first: Page(first), last: Page(last), limit })
}

pub spec fn number_in(word: [u8]) -> Int fails Problem {
  if word.is_empty() or word.any(byte => byte < '0' or byte > '9') { fail :bad_harvest }
  value_of_digits(word, 10)
}

// No page of a trace is outside memory.
pub proof fn stays_in_memory(lines: [[u8]], page_count: PageCount) {
  spec history = read(lines, page_count).history
  claim every page in history.pending { page < page_count }
  claim every pass in history.passes {
    (every page in pass.writes { page < page_count })
      and (pass.request is not some(request) or request.fits(page_count))
  }

  if lines.size > 0 { stays_in_memory(lines[..lines.size - 1], page_count) }
}

// Nothing after a problem matters.
pub proof fn stops_at_problem(lines: [[u8]], more: [[u8]], page_count: PageCount) {
  require read(lines, page_count).problem is not none
  claim read(lines + more, page_count) == read(lines, page_count)

  if more.size > 0 { stops_at_problem(lines, more[..more.size - 1], page_count) }
}

// Some later lines can be read by themselves, and joined on afterward.
pub proof fn reads_apart(lines: [[u8]], more: [[u8]], page_count: PageCount) {
  spec first = read(lines, page_count)
  spec later = read(more, page_count)

  require first.problem is none

  claim read(lines + more, page_count) == Reading {
    history: first.history.then(later.history),
    line_count: first.line_count + later.line_count,
    last_write_line: if later.last_write_line == 0 {
      first.last_write_line
    } else {
      first.line_count + later.last_write_line
    },
    problem: later.problem,
  }

  if more.size > 0 {
    last = more.size - 1
    reads_apart(lines, more[..last], page_count)
    prove (lines + more)[..lines.size + last] == lines + more[..last]
    so_far = read(more[..last], page_count).history
    prove every request: Request? {
      first.history.then(so_far.with_harvest(request))
        == first.history.then(so_far).with_harvest(request)
    }

    prove every page: Page {
      first.history.then(so_far.with_writes([page]))
        == first.history.then(so_far).with_writes([page])
    }
  } else {
    prove lines + more == lines
  }
}

proof fn digits_are_a_write(line: [u8]) {
  require line.parse_digits(10) is not none
  claim line.cut('#').0.trim() == line and not line.is_empty() and line != "harvest"
  claim not line.starts_with("harvest ") and not line.starts_with("harvest\t")
}

// Lines that are only digits add just their numbers.
pub proof fn reads_numbers(lines: [[u8]], more: [[u8]], pages: [Page], page_count: PageCount) {
  require more.size == pages.size, read(lines, page_count).problem is none
  require every at, page in pages { more[at].parse_digits(10) == Int(page) and page < page_count }

  spec before = read(lines, page_count)
  claim read(lines + more, page_count) == Reading {
    history: before.history.with_writes(pages),
    line_count: lines.size + more.size,
    last_write_line: if more.is_empty() { before.last_write_line } else { lines.size + more.size },
  }

  if more.size > 0 {
    last = more.size - 1
    reads_numbers(lines, more[..last], pages[..last], page_count)
    prove (lines + more)[..lines.size + last] == lines + more[..last]
    digits_are_a_write(more[last])
  }
}

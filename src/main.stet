// The command line. Only this file opens files or prints.
must only panic explicitly

import cli
import cores
import io
import system
import ./bench
import ./bitmap { PageCount }
import ./listeners { Listener }
import ./reading
import ./recorder { Recorder, Recording }
import ./replay
import ./report
import ./ring { SlotCount }
import ./sweep
import ./tracker { Kind }
import ./traces

const default_pages = 1 << 20  // 4 GiB, in pages of 4 KiB
const default_seed = 1
const default_ring_slots = 4096

const generated_notice =
  "This is the generated trace. To time your own, name its file, or - for standard input.\n\n"

// Times three ways of tracking a virtual machine's dirty pages.
type Command =
  // time the trackers on traces, or on a generated one
  | bench(traces: List<cli.FileOrDash>, Bench)
  | generate(Generate)  // print a trace that goes from 4 dirty pages to 90% of memory
  | replay(trace: cli.FileOrDash, Replay)  // print the pages of each harvest, a line for each

data Bench {
  ring_slots: SlotCount = default_ring_slots,  // how many writes the ring holds
  time: Duration = 100ms,                      // how long to spend on each tracker at each density
}

data Generate {
  pages: PageCount = default_pages,  // the size of memory
  seed: Int = default_seed,          // chooses the pages that are written
  limit: PageCount?,                 // drain each pass by harvests of at most N pages
}

data Replay {
  tracker: Kind = :summary,                    // the tracker to use
  ring_slots: SlotCount = default_ring_slots,  // how many writes the ring holds
}

Command is cli.Cli
Bench is cli.Cli { ring_slots as "--ring-slots N" }

Generate is cli.Cli {
  pages as "--pages N", seed as "--seed N", limit as "--limit N"
}

Replay is cli.Cli { tracker as "--tracker", ring_slots as "--ring-slots N" }

// Each case holds the message for the user.
type Failure = bad_input(Text) | lost_output(Text)

fn read_file<L: Listener + Owned>(file: cli.FileOrDash, start: fn(PageCount) -> L) -> L {
  reading.read(io.reader_or_stdin(file.path()), start) catch e {
    fail Failure.bad_input(match e {
      io.Error(error) => "{error}"
      traces.ParseError(error) => "{file.text()}: {error}"
    })
  }
}

// Returns the passes of all the files together, or of the default sweep if there are no files.
fn record(files: [cli.FileOrDash], ring_slots: SlotCount) -> Recording {
  first = files.first() else {
    var recorder = Recorder(default_pages, ring_slots)
    sweep.generate(default_pages, default_seed).tell(edit recorder)
    return recorder.finish()
  }

  var combined = record_file(first, ring_slots)
  for file in files[1..] {
    next = record_file(file, ring_slots)
    if next.page_count != combined.page_count {
      fail Failure.bad_input("{file.text()} and {first.text()} have different sizes of memory")
    }

    combined.append(next)
  }

  combined
}

fn record_file(file: cli.FileOrDash, ring_slots: SlotCount) -> Recording {
  read_file(file, page_count => Recorder(page_count, ring_slots)).finish()
}

fn print(fill: fn(fn([u8]) fails io.Error) fails io.Error) {
  io.with_stdout(fill) catch e { fail Failure.lost_output("the output is incomplete: {e}") }
}

fn benchmark(files: [cli.FileOrDash], options: Bench) {
  claim before Recorder.new(_, ring_slots) { ring_slots == options.ring_slots }

  // A report can't pass for one of the user's own trace.
  claim if succeeds and sweep.generate called {
    io.printed() is some(out) and out.starts_with("This is the generated trace.")
  }

  recorded = record(files, options.ring_slots)
  tables = bench.measure(recorded, options.time)
  text = report.text(tables, recorded.page_count, options.ring_slots, cores.count())
  print(add => {
    if files.is_empty() { add(generated_notice) }
    add(text)
  })
}

fn print_harvests(file: cli.FileOrDash, options: Replay) {
  // Every tracker prints the same, so no test could tell if an option were ignored.
  claim before replay.Replay.new(kind, _, ring_slots) {
    kind == options.tracker and ring_slots == options.ring_slots
  }

  replayed =
    read_file(file, page_count => replay.Replay(options.tracker, page_count, options.ring_slots))
  print(add => { _ = replayed.write(add) })
}

fn print_sweep(options: Generate) {
  print(add => sweep.generate(options.pages, options.seed).write(add, options.limit))
}

fn run(command: Command) {
  match command {
    :bench(files, options) => benchmark(files, options)
    :generate(options) => print_sweep(options)
    :replay(file, options) => print_harvests(file, options)
  }
}

fn report_error(exit_code: u8, message: Str) -> u8 {
  io.report(exit_code, "harvest: {system.unquoted_line(message)}")
}

fn main() -> u8 {
  command = cli.read<Command>("harvest") catch e { return cli.report(e) }
  run(command) catch failure {
    return match failure {
      :bad_input(message) => report_error(2, message)
      :lost_output(message) => report_error(3, message)
    }
  }

  0
}

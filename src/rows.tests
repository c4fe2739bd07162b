// Made-up measurements, for the tests of what's done with them.
import extra/timing
import ./bench { Row }
import ./tracker { Kind }

// `time` gives a tracker's nanoseconds in each of 20 rounds.
pub fn row_of(dirty_pages: F64, time: fn(Kind, Int) -> F64) -> Row {
  cases = Kind.all.map(kind => timing.Case {
    name: kind.name,
    samples_ns: List.filled_by(20, round => time(kind, round)),
    overhead_ns: 10.0,
  })

  Row { dirty_pages, taken_pages: dirty_pages, pass_count: 32, cases }
}

// A row in which each tracker took the same time in all of its rounds.
pub fn steady_row(dirty_pages: F64, times: [F64; 3]) -> Row {
  row_of(dirty_pages, (kind, _) => times[Int(kind)])
}

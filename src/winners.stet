// Decides which tracker wins at each density.
import extra/timing
import ./bench { Row }
import ./tracker { Kind }

// The timer finds it over 5% faster, in enough rounds to rule out chance. Or else it's too short to
// measure, and the timer would find that even with each round as long as it could have been. Then
// the other must also have always taken over twice the shortest time that can be measured.
spec fn is_faster_case(mine: timing.Case, theirs: timing.Case) -> Bool {
  opaque

  longest = mine.samples_ns.map(time => max(time, 2.0 * mine.overhead_ns))
  mine.compare(theirs) is :faster(_)
    or (mine.compare(theirs) is :too_short
      and mine.is_too_short()
      and not theirs.is_too_short()
      and theirs.best() > 4.0 * mine.overhead_ns
      and timing.Case { name: mine.name, samples_ns: longest }.compare(theirs) is :faster(_))
}

spec fn is_clearly_faster(row: Row, kind: Kind, other: Kind) -> Bool {
  is_faster_case(row.case(kind), row.case(other))
}

spec fn beats_all(row: Row, kind: Kind) -> Bool {
  every other: Kind { other == kind or is_clearly_faster(row, kind, other) }
}

spec fn has_lowest_median(row: Row, kind: Kind) -> Bool {
  every other: Kind {
    other == kind or row.case(kind).median() < row.case(other).median()
  }
}

// Returns the tracker with the lowest median, and any that it didn't clearly beat, which tie with
// it.
pub fn fastest(row: Row) -> List<Kind> {
  claim not result.is_empty()
  claim if result.size == 1 { beats_all(row, result[0]) }
  claim every kind: Kind {
    result.has(kind) or any other in result { is_clearly_faster(row, other, kind) }
  }

  leader = Kind.all.min_by(kind => row.case(kind).median()) else never
  Kind.all.filter(kind => kind == leader or not clearly_beats(row.case(leader), row.case(kind)))
}

fn clearly_beats(case: timing.Case, other: timing.Case) -> Bool {
  claim result == is_faster_case(case, other)

  match case.compare(other) {
    :faster(_) => true
    :slower(_) | :inconclusive(_) => false

    // The timer calls a case too short by its median, and then doesn't compare the rounds. So they
    // are compared here, and the other has to be well clear of what can't be measured.
    :too_short => case.is_too_short()
      and not other.is_too_short()
      and other.best() > 4.0 * case.overhead_ns
      and at_longest(case).compare(other) is :faster(_)
  }
}

// A round that's too short to measure took at most twice its overhead.
fn at_longest(case: timing.Case) -> timing.Case {
  samples_ns = case.samples_ns.map(time => max(time, 2.0 * case.overhead_ns))
  timing.Case { name: case.name, samples_ns }
}

pub type Outcome = wins | ties | loses

pub fn outcome(row: Row, kind: Kind) -> Outcome {
  claim if result is :wins { beats_all(row, kind) }
  claim if result is :loses {
    any other: Kind { is_clearly_faster(row, other, kind) }
  }

  // The report never names a winner beside a lower time, and a clear win is never called a tie.
  claim if result is :wins {
    every other: Kind { not (row.case(other).median() < row.case(kind).median()) }
  }

  claim if beats_all(row, kind) and has_lowest_median(row, kind) { result is :wins }

  // Nor is a tracker said to tie if the one with the lowest median clearly beat it.
  claim every other: Kind {
    if has_lowest_median(row, other) and other != kind and is_clearly_faster(row, other, kind) {
      result is :loses
    }
  }

  kinds = fastest(row)
  if not kinds.has(kind) { :loses } else if kinds.size == 1 { :wins } else { :ties }
}

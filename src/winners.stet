// Decides which tracker wins at each density.
import extra/timing
import ./bench { Row }
import ./tracker { Kind }

// Returns the tracker with the lowest median, and any that it didn't clearly beat, which tie with
// it.
pub fn fastest(row: Row) -> List<Kind> {
  leader = Kind.all.min_by(kind => row.case(kind).median()) else panic("there are three trackers")
  Kind.all.filter(kind => kind == leader or not clearly_beats(row.case(leader), row.case(kind)))
}

fn clearly_beats(case: timing.Case, other: timing.Case) -> Bool {
  match case.compare(other) {
    :faster(_) => true
    :slower(_) | :inconclusive(_) => false

    // A call that's too short to measure took at most twice its overhead. It still beats a call
    // that always took more than twice that.
    :too_short =>
      case.is_too_short() and not other.is_too_short() and other.best() > 4.0 * case.overhead_ns
  }
}

pub type Outcome = wins | ties | loses

pub fn outcome(row: Row, kind: Kind) -> Outcome {
  kinds = fastest(row)
  if not kinds.has(kind) { :loses } else if kinds.size == 1 { :wins } else { :ties }
}

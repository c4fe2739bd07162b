// Times the trackers in rounds, in each of which they all have a turn.
//
// The timing library compares the rounds, but its own timer doesn't fit. That decides for itself
// how many harvests to set up at once, and each of those may need a whole bitmap.
import extra/timing
import ./stations { Station }
import ./tracker { Kind, Tracker }

// As in the timing library, a slow tracker stops at twice its time, but not before this many
// rounds.
const min_rounds = 6

// The rounds take these in turn. Each tracker comes before another as often as after it, so a drift
// in the machine's speed favors neither. And it follows each of the others equally often, so nor
// does what they leave in the cache.
const orders: [[Kind; 3]; 6] = [
  [:summary, :ring, :flat],
  [:ring, :flat, :summary],
  [:flat, :summary, :ring],
  [:flat, :ring, :summary],
  [:ring, :summary, :flat],
  [:summary, :flat, :ring],
]

// Returns a case for each tracker in each row. `turn` runs a tracker for some nanoseconds, and
// returns its mean time in each row. Each of those includes some readings of the clock.
pub fn run(
  options: timing.Options,
  row_count: Size,
  readings_per_harvest: F64,
  turn: fn(Kind, F64) -> List<F64>,
) -> List<List<timing.Case>> {
  claim result.size == row_count and every cases in result { cases.size == Kind.all.size }

  // Only the timed call searches for dirty pages. Any other search would empty the cache for it.
  claim never uses Tracker.harvest_all except [Station.harvest]
  claim never uses Tracker.harvest_all_packed
  claim never uses Tracker.harvest except [Station.harvest]
  claim never uses Tracker.harvest_packed

  time_per_tracker = options.time_per_case.float_seconds() * 1e9 * F64(row_count)
  for kind in Kind.all { _ = turn(kind, 0.0) }  // This warms them up.

  var tallies = [Tally {}; 3]
  for done in 0..options.rounds {
    invariant done == 0 or every kind: Kind { not tallies[Int(kind)].turns.is_empty() }

    order = orders[done % orders.size]
    for at, kind in order {
      invariant every other: Kind {
        not tallies[Int(other)].turns.is_empty() or (done == 0 and not order[..at].has(other))
      }

      edit tally = tallies[Int(kind)]
      if done >= min_rounds and tally.spent > 2.0 * time_per_tracker { continue }
      start = FineClock.nanos()
      tally.turns.push(turn(kind, time_per_tracker / F64(options.rounds)))
      tally.spent += since(start)
    }
  }

  overhead_ns = readings_per_harvest * clock_overhead()
  List.filled_by(row_count, row => Kind.all.map(kind => timing.Case {
    name: kind.name,
    samples_ns: tallies[Int(kind)].turns.map(
      means => means.get(row) else panic("a turn times every row")
    ),
    overhead_ns,
  }))
}

// What a tracker's turns returned, and how many nanoseconds they took.
type Tally { turns: List<List<F64>> = [], spent: F64 = 0.0 }

// Runs laps for this many nanoseconds, and at least one. Returns how many it ran.
pub fn run_laps(nanoseconds: F64, lap: fn()) -> F64 {
  var laps = 0.0
  start = FineClock.nanos()
  loop {
    lap()
    laps += 1.0

    // A simulated clock stands still.
    elapsed = since(start)
    if elapsed >= nanoseconds or elapsed == 0.0 { return laps }
  }
}

pub fn since(start: Int) -> F64 {
  require start >= 0

  F64(FineClock.nanos() - start)
}

// What a harvest would seem to take if it took no time. The least of several means is the one that
// was interrupted least.
fn clock_overhead() -> F64 {
  means = List.filled_by(10, _ => List.filled_by(100, _ => since(FineClock.nanos())).sum() / 100.0)
  means.min_by(mean => mean) else never
}

// Times partial harvests. Each starts from what the one before it left, and setting a backlog up
// afresh would take far longer than harvesting from it. So one tracker of each kind runs laps of
// the whole recording, and the clock is read around each harvest.
//
// The timing library can't do that. It sets up a batch of calls before it times any, which would
// take hundreds of bitmaps for a quick harvest from a large memory.
import extra/timing
import ./bitmap { Page }
import ./history
import ./portions { Request }
import ./recorder { Pass, Recording }
import ./tracker { Kind, Tracker, after_request, shape_for }

// As in the timing library, slow cases stop at twice their time, but not before this many rounds.
const min_rounds = 6

// Returns a case for each tracker in each band. A band lists the positions of some partial passes.
pub fn time_bands(
  recorded: Recording,
  bands: [List<Size>],
  options: timing.Options,
) -> List<List<timing.Case>> {
  proved require every band in bands {
    every pass in band { pass < recorded.passes.size }
  }

  claim result.size == bands.size and every cases in result { cases.size == Kind.all.size }

  if bands.is_empty() { return [] }
  time_per_tracker = options.time_per_case.float_seconds() * 1e9 * F64(bands.size)
  var runners = Kind.all.map(kind => Runner(kind, recorded))
  for edit runner in runners { _ = runner.round(0.0) }  // This warms them up.

  // For each round, each tracker's mean time in each band.
  var rounds = List<List<List<F64>>>()
  start = FineClock.nanos()
  for done in 0..options.rounds {
    invariant rounds.size == done and runners.size == Kind.all.size
    invariant every runner in runners { runner.recorded.passes.size == recorded.passes.size }
    invariant every round in rounds {
      round.size == runners.size and every means in round { means.size == bands.size }
    }

    if done >= min_rounds and since(start) > 2.0 * time_per_tracker * F64(runners.size) { break }
    var round = List<List<F64>>()
    for edit runner in runners {
      times = runner.round(time_per_tracker / F64(options.rounds))
      round.push(bands.map(band => band.sum(pass => times[pass]) / F64(band.size)))
    }

    rounds.push(round)
  }

  overhead_ns = clock_overhead()
  List.filled_by(bands.size, band => Kind.all.map(kind => timing.Case {
    name: kind.name,
    samples_ns: rounds.map(round => round[Int(kind)][band]),
    overhead_ns,
  }))
}

fn since(start: Int) -> F64 {
  require start >= 0

  F64(FineClock.nanos() - start)
}

// What a harvest would seem to take if it took no time. The least of several means is the one that
// was interrupted least.
fn clock_overhead() -> F64 {
  means = List.filled_by(10, _ => List.filled_by(100, _ => since(FineClock.nanos())).sum() / 100.0)
  means.min_by(mean => mean) else never
}

// A tracker that's clean between laps, and the list that its harvests fill.
type Runner { recorded: read Recording, tracker: Tracker, pages: List<Page> = [] }
  claim every method { @recorded.passes.size == old @recorded.passes.size }
  claim @tracker.is_clean()
  claim @tracker.shape()
    == shape_for(@tracker.shape().kind, @recorded.page_count, @recorded.ring_slots)

fn Runner.new(kind: Kind, recorded: Recording) -> Runner {
  Runner { recorded, tracker: Tracker.mapped(kind, recorded.page_count, recorded.ring_slots) }
}

// Runs laps for this many nanoseconds, and at least one. Returns each pass's mean time.
fn Runner.round(edit self, nanoseconds: F64) -> List<F64> {
  claim result.size == @recorded.passes.size

  var totals = List.filled(@recorded.passes.size, 0.0), laps = 0.0
  start = FineClock.nanos()
  loop {
    @lap(edit totals)
    laps += 1.0

    // A simulated clock stands still.
    elapsed = since(start)
    if elapsed >= nanoseconds or elapsed == 0.0 { return totals.map(total => total / laps) }
  }
}

// Adds each partial harvest's time to its pass's total. A plain pass needn't be run, since it only
// leaves the tracker clean.
fn Runner.lap(edit self, edit totals: [F64]) {
  proved require totals.size == @recorded.passes.size

  passes = @recorded.passes
  for at, pass in passes {
    invariant if at < passes.size and passes[at].continues {
      @tracker.holds(passes[at].leftovers)
    } else {
      @tracker.is_clean()
    }

    request = pass.request else continue
    pass.mark(edit @tracker)
    @pages.grow_to(pass.taken_count, 1)
    totals[at] += time_harvest(pass, request, edit @tracker, edit @pages)

    proof history.leaves_nothing(pass.backlog().writes, request, pass.place)
    is_continued = passes.get(at + 1) is some(next) and next.continues
    if pass.taken_count < pass.dirty_count and not is_continued { _ = @tracker.harvest_packed() }
  }
}

fn time_harvest(
  pass: Pass,
  request: Request,
  edit tracker: Tracker,
  edit pages: List<Page>,
) -> F64 {
  proved require tracker.holds(pass.backlog()), pass.request == request
  proved require tracker.shape()
    == shape_for(tracker.shape().kind, pass.page_count, pass.ring_slots)
  claim tracker.holds(pass.left()) and tracker.shape() == (old tracker).shape()

  var place = pass.place
  start = FineClock.nanos()
  tracker.harvest_request(request, edit place, edit pages)
  proof after_request(old tracker, tracker, pass.backlog(), request, pass.place, place, pages)
  since(start)
}

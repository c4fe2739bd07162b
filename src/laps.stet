// Times partial harvests. Each starts from what the one before it left, and setting a backlog up
// afresh would take far longer than harvesting from it. So one station runs laps of the whole
// recording, and the clock is read around each harvest.
import extra/timing
import ./history
import ./recorder { Recording }
import ./rounds
import ./stations { Station }
import ./tracker { Kind }

// Returns a case for each tracker in each band. A band lists the positions of some partial passes.
pub fn time_bands(
  recorded: Recording,
  bands: [List<Size>],
  options: timing.Options,
) -> List<List<timing.Case>> {
  proved require every band in bands {
    every pass in band { pass < recorded.passes.size }
  }

  claim result.size == bands.size and every cases in result { cases.size == Kind.all.size }

  if bands.is_empty() { return [] }
  var runner = Runner(recorded)
  rounds.run(options, bands.size, 1.0, (kind, nanoseconds) => {
    times = runner.turn(kind, nanoseconds)
    bands.map(band => band.sum(pass => times[pass]) / F64(band.size))
  })
}

// A station that's clean between laps.
type Runner { recorded: read Recording, station: Station }
  claim every method { @recorded.passes.size == old @recorded.passes.size }
  claim @station.suits(@recorded) and @station.tracker.is_clean()

fn Runner.new(recorded: Recording) -> Runner { Runner { recorded, station: Station(recorded) } }

// Runs laps for this many nanoseconds, and at least one. Returns each pass's mean time.
fn Runner.turn(edit self, kind: Kind, nanoseconds: F64) -> List<F64> {
  claim result.size == @recorded.passes.size

  @station.switch_to(kind)
  var totals = List.filled(@recorded.passes.size, 0.0)
  laps = rounds.repeat(nanoseconds, () => @lap(edit totals))
  totals.map(total => total / laps)
}

// Adds each partial harvest's time to its pass's total. A plain pass needn't be run, since it only
// leaves the tracker clean.
fn Runner.lap(edit self, edit totals: [F64]) {
  proved require totals.size == @recorded.passes.size

  passes = @recorded.passes
  for at, pass in passes {
    invariant if at < passes.size and passes[at].continues {
      @station.tracker.holds(passes[at].leftovers)
    } else {
      @station.tracker.is_clean()
    }

    request = pass.request else continue
    @station.prepare(pass)
    start = FineClock.nanos()
    @station.harvest(pass)
    totals[at] += rounds.since(start)

    proof history.leaves_nothing(pass.backlog().writes, request, pass.place)
    is_continued = passes.get(at + 1) is some(next) and next.continues
    if pass.taken_count < pass.dirty_count and not is_continued { @station.clear() }
  }
}

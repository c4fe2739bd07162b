// Times partial harvests. Each starts from what the one before it left, and setting a backlog up
// afresh would take far longer than harvesting from it. So one station runs laps of the whole
// recording, and the clock is read around each harvest.
//
// A lap skips the plain passes. So the pages that a partial harvest leaves are abandoned if a plain
// pass or the end of their trace comes next, and the lap has to clear them itself.
import extra/timing
import ./history
import ./recorder { RecordedPass, Recording }
import ./rounds
import ./stations { Station, cover_abandoned }
import ./tracker { Kind }

// Each harvest is timed by itself, so its time includes a whole reading of the clock.
const readings_per_harvest = 1.0

// Returns a case for each tracker in each band. A band lists the positions of some partial passes.
pub fn time_partial_bands(
  recorded: Recording,
  bands: [List<Size>],
  options: timing.Options,
) -> List<List<timing.Case>> {
  proved require are_in(bands, recorded)
  claim result.size == bands.size and every cases in result { cases.size == Kind.all.size }

  if bands.is_empty() { return [] }
  var timer = PartialTimer(recorded, bands)
  rounds.run(
    options,
    bands.size,
    readings_per_harvest,
    (kind, nanoseconds) => timer.turn(kind, nanoseconds),
  )
}

spec fn are_in(bands: [List<Size>], recorded: Recording) -> Bool {
  every band in bands {
    every pass in band { pass < recorded.passes.size }
  }
}

// The station is clean between laps. `abandoned` has the words of each pass's abandoned pages.
type PartialTimer {
  recorded: read Recording,
  bands: [List<Size>],
  station: Station,
  abandoned: List<List<u32>>,
}
  claim every method { @recorded.passes.size == old @recorded.passes.size }
  claim are_in(@bands, @recorded)
  claim @station.suits(@recorded) and @station.tracker.is_clean()
  claim @abandoned.size == @recorded.passes.size and are_abandoned(@abandoned, @recorded.passes)

spec fn are_abandoned(abandoned: [List<u32>], passes: [RecordedPass]) -> Bool {
  require abandoned.size <= passes.size

  every at, words in abandoned {
    passes[at].request is none or is_continued(passes, at) or cover_abandoned(words, passes[at])
  }
}

inline fn is_continued(passes: [RecordedPass], at: Size) -> Bool {
  passes.get(at + 1) is some(next) and next.continues
}

spec fn is_ready_for(station: Station, passes: [RecordedPass], at: Int) -> Bool {
  if 0 <= at < passes.size and passes[at].continues {
    station.tracker.holds(passes[at].leftovers)
  } else {
    station.tracker.is_clean()
  }
}

// Finds the abandoned words by a lap that isn't timed.
fn PartialTimer.new(recorded: Recording, bands: [List<Size>]) -> PartialTimer {
  proved require are_in(bands, recorded)

  passes = recorded.passes
  var station = Station(recorded), abandoned = List<List<u32>>()
  station.switch_to(:summary)
  for at, pass in passes {
    invariant station.suits(recorded) and is_ready_for(station, passes, at)
    invariant abandoned.size == at and are_abandoned(abandoned, passes)

    var words = List<u32>()
    if pass.request is some(request) {
      station.prepare(pass)
      station.harvest(pass)
      proof history.leaves_nothing(pass.backlog().writes, request, pass.place)
      if pass.taken_count < pass.dirty_count and not is_continued(passes, at) {
        words = station.find_abandoned(pass)
      }
    }

    abandoned.push(words)
  }

  PartialTimer { recorded, bands, station, abandoned }
}

// Runs laps for this many nanoseconds, and at least one. Returns the mean time in each band.
fn PartialTimer.turn(edit self, kind: Kind, nanoseconds: F64) -> List<F64> {
  @station.switch_to(kind)
  var totals = List.filled(@recorded.passes.size, 0.0)
  laps = rounds.run_laps(nanoseconds, () => @time_lap(edit totals))
  @bands.map(band => band.sum(pass => totals[pass]) / laps / F64(band.size))
}

// Adds each partial harvest's time to its pass's total. A plain pass needn't be run, since it only
// leaves the tracker clean.
fn PartialTimer.time_lap(edit self, edit totals: [F64]) {
  proved require totals.size == @recorded.passes.size

  passes = @recorded.passes
  for at, pass in passes {
    invariant is_ready_for(@station, passes, at)

    if pass.request is none { continue }
    @station.prepare(pass)
    start = FineClock.nanos()
    @station.harvest(pass)
    totals[at] += rounds.since(start)
    if not is_continued(passes, at) { @station.clear_abandoned(pass, @abandoned[at]) }
  }
}

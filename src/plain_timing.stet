// Times plain harvests. A short one takes no longer than a reading of the clock, so several are set
// up, each at a station of its own, and then timed together.
import extra/timing
import ./recorder { Recording }
import ./rounds
import ./stations { Station }
import ./tracker { Kind }

// Returns a case for each tracker. The band lists the positions of some plain passes.
pub fn time_plain_band(
  recorded: Recording,
  band: [Size],
  options: timing.Options,
) -> List<timing.Case> {
  require not band.is_empty()
  proved require are_plain(recorded, band)
  claim result.size == Kind.all.size

  var timer = PlainTimer(recorded, band)
  readings = timer.readings_per_harvest()

  // Each band has rounds of its own, so there's only one row.
  rounds.run(options, 1, readings, (kind, nanoseconds) => [timer.turn(kind, nanoseconds)])[0]
}

spec fn are_plain(recorded: Recording, passes: [Size]) -> Bool {
  every pass in passes {
    pass < recorded.passes.size and recorded.passes[pass].request is none
  }
}

// A batch of this much work takes far longer than a reading of the clock. It's counted in dirty
// pages, and a harvest that finds none still costs as much as a few.
const batch_work = 1024
const work_per_harvest = 16

// The stations of a batch fit in one core's cache, unless one alone is too large.
const batch_bytes = 1 << 20

// This doesn't depend on the tracker or on any measurement, so the trackers are timed alike in
// every run.
fn batch_size(recorded: Recording, band: [Size]) -> Size {
  require not band.is_empty()
  proved require are_plain(recorded, band)
  claim result >= 1

  work = work_per_harvest + recorded.passes[band[0]].dirty_count
  entries = band.sum(pass => i128(recorded.passes[pass].entry_count())) / band.size
  bytes = recorded.page_count.ceil_div(8) + 4 * Int(entries)
  max(min(batch_work / work, batch_bytes / bytes), 1)
}

// `schedule` lists the passes of a lap. Each comes to the same station in every lap, so no station
// grows after the first.
type PlainTimer { recorded: read Recording, schedule: List<Size>, stations: List<Station> }
  claim are_plain(@recorded, @schedule) and not @stations.is_empty()
  claim every station in @stations { station.suits(@recorded) and station.tracker.is_clean() }

fn PlainTimer.new(recorded: Recording, band: [Size]) -> PlainTimer {
  require not band.is_empty()
  proved require are_plain(recorded, band)

  // A band with only a few passes is repeated to fill a batch.
  size = batch_size(recorded, band)
  var schedule = copy band
  while schedule.size + band.size <= size { schedule.extend(band) }
  PlainTimer {
    recorded,
    stations: List.filled_by(min(size, schedule.size), _ => Station(recorded)),
    schedule,
  }
}

fn PlainTimer.readings_per_harvest(self) -> F64 {
  F64(@schedule.size.ceil_div(@stations.size)) / F64(@schedule.size)
}

// Runs laps for this many nanoseconds, and at least one. Returns the mean time of a harvest.
fn PlainTimer.turn(edit self, kind: Kind, nanoseconds: F64) -> F64 {
  for edit station in @stations { station.switch_to(kind) }
  var total = 0.0
  laps = rounds.run_laps(nanoseconds, () => total += @time_lap())
  total / laps / F64(@schedule.size)
}

fn PlainTimer.time_lap(edit self) -> F64 {
  var total = 0.0
  for batch in @schedule.chunks(@stations.size) {
    total += time_batch(@recorded, batch, edit @stations)
  }

  total
}

// Returns the nanoseconds that the harvests took together.
fn time_batch(recorded: Recording, batch: [Size], edit stations: [Station]) -> F64 {
  proved require are_plain(recorded, batch), batch.size <= stations.size
  proved require every station in stations {
    station.suits(recorded) and station.tracker.is_clean()
  }

  claim every station in stations { station.suits(recorded) and station.tracker.is_clean() }

  for done, pass in batch {
    invariant are_ready(stations, recorded, batch, 0, done)

    stations[done].prepare(recorded.passes[pass])
  }

  start = FineClock.nanos()
  for done, pass in batch {
    invariant are_ready(stations, recorded, batch, done, batch.size)

    stations[done].harvest(recorded.passes[pass])
  }

  rounds.since(start)
}

// The stations from `from` to `to` are set up for their passes, and the others are clean.
spec fn are_ready(
  stations: [Station],
  recorded: Recording,
  batch: [Size],
  from: Int,
  to: Int,
) -> Bool {
  require are_plain(recorded, batch), to <= batch.size

  every at, station in stations {
    station.suits(recorded)
      and if from <= at < to {
        station.tracker.holds(recorded.passes[batch[at]].backlog())
      } else {
        station.tracker.is_clean()
      }
  }
}

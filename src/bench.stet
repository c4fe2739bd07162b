// Times each tracker's harvest on a trace's passes, grouped by how many pages they dirty.
import extra/timing
import ./bitmap { Page }
import ./recorder { Pass, Recording }
import ./tracker { Kind, Tracker }

const rounds = 20

// The measurements at one density. `dirty_pages` is the mean over its passes.
pub data Row { dirty_pages: F64, pass_count: Size, cases: List<timing.Case> }
  where cases.size == Kind.all.size

pub fn Row.case(self, kind: Kind) -> read timing.Case { @cases[Int(kind)] }

// Returns a row for each density, from the lowest to the highest.
pub fn measure(recorded: Recording, time_per_case: Duration) -> List<Row> {
  dirty_counts = recorded.passes.map(pass => pass.dirty_count)
  density_bands(dirty_counts).map(band => Row {
    dirty_pages: F64(band.sum(pass => dirty_counts[pass])) / F64(band.size),
    pass_count: band.size,
    cases: time_harvests(recorded, band, time_per_case),
  })
}

// Groups the passes' positions into bands of 0, 1, 2, 3 to 4, 5 to 8 dirty pages and so on.
fn density_bands(dirty_counts: [Size]) -> List<List<Size>> {
  List
    .filled_by(dirty_counts.size, pass => Size(pass))
    .sorted_by(pass => band_of(dirty_counts[pass]))
    .chunks_by(pass => band_of(dirty_counts[pass]))
    .map(band => copy band)
}

fn band_of(dirty_count: Size) -> Int {
  if dirty_count == 0 { 0 } else { 1 + (dirty_count - 1).bit_width() }
}

// All that a timed call needs. It's returned too, so that freeing it isn't timed.
type Harvest { tracker: Tracker, pages: List<Page> }

fn time_harvests(recorded: Recording, band: [Size], time_per_case: Duration) -> List<timing.Case> {
  passes = timing.inputs(band)
  blanks = Kind.all.map(kind => (kind, Tracker(kind, recorded.page_count, recorded.ring_slots)))
  report = timing.run(timing.Options { time_per_case, rounds }, (edit bench) => {
    for (kind, blank) in blanks {
      bench.time_with_setup(
        kind.name,
        passes,
        pass => prepare(blank, recorded.passes[pass]),
        (take harvest) => finish(harvest),
      )
    }
  })

  report.cases
}

// The system doesn't map a large block of zeros until it's used, and a harvest mustn't be timed
// waiting for that. So the list is filled with ones, and the tracker is a copy and not a new one.
fn prepare(blank: Tracker, pass: Pass) -> Harvest {
  // There's room for the result and a spare row of eight, so the harvest never grows the list.
  var harvest = Harvest { pages: List.filled(pass.dirty_count + 8, Page(1)), tracker: copy blank }
  pass.mark(edit harvest.tracker)
  harvest
}

fn finish(take harvest: Harvest) -> Harvest {
  harvest.tracker.harvest(edit harvest.pages)
  harvest
}

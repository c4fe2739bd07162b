// Times each tracker's harvest on a trace's passes, grouped by how many pages they dirty.
import extra/timing
import ./bitmap { Page, PageCount }
import ./ring { SlotCount }
import ./tracker { Kind, Tracker }
import ./traces { Trace }

const rounds = 20

// The measurements at one density. `dirty_pages` is the mean over its passes.
pub data Row { dirty_pages: F64, pass_count: Size, cases: List<timing.Case> }
  where cases.size == Kind.all.size

pub fn Row.case(self, kind: Kind) -> read timing.Case { @cases[Int(kind)] }

// Returns a row for each density, from the lowest to the highest.
pub fn measure(recorded: Trace, ring_slots: SlotCount, time_per_case: Duration) -> List<Row> {
  dirty_counts = checked_dirty_counts(recorded, ring_slots)
  density_bands(dirty_counts).map(band => Row {
    dirty_pages: F64(band.sum(pass => dirty_counts[pass])) / F64(band.size),
    pass_count: band.size,
    cases: time_harvests(recorded, band, ring_slots, time_per_case),
  })
}

// The trackers are proved to be right, but a benchmark should also see that they are on the machine
// that it times.
fn checked_dirty_counts(recorded: Trace, ring_slots: SlotCount) -> List<Size> {
  expected = recorded.passes.map(writes => distinct_pages(writes))
  for kind in Kind.all {
    if tracker.replay(kind, recorded.page_count, ring_slots, recorded.passes) != expected {
      panic("the {kind.name} tracker returned the wrong pages")
    }
  }

  expected.map(pages => pages.size)
}

fn distinct_pages(writes: [Page]) -> List<Page> {
  var pages = writes.sorted()
  pages.dedup()
  pages
}

// Groups the passes' positions into bands of 0, 1, 2, 3 to 4, 5 to 8 dirty pages and so on.
fn density_bands(dirty_counts: [Size]) -> List<List<Size>> {
  List
    .filled_by(dirty_counts.size, pass => Size(pass))
    .sorted_by(pass => band_of(dirty_counts[pass]))
    .chunks_by(pass => band_of(dirty_counts[pass]))
    .map(band => copy band)
}

fn band_of(dirty_count: Size) -> Int {
  if dirty_count == 0 { 0 } else { 1 + (dirty_count - 1).bit_width() }
}

// All that a timed call needs. It's returned too, so that freeing it isn't timed.
type Harvest { tracker: Tracker, pages: List<Page> }

fn time_harvests(
  recorded: Trace,
  band: [Size],
  ring_slots: SlotCount,
  time_per_case: Duration,
) -> List<timing.Case> {
  passes = timing.inputs(band)
  blanks = Kind.all.map(kind => (kind, Tracker(kind, recorded.page_count, ring_slots)))
  report = timing.run(timing.Options { time_per_case, rounds }, (edit bench) => {
    for (kind, blank) in blanks {
      bench.time_with_setup(
        kind.name,
        passes,
        pass => prepare(blank, recorded.passes[pass]),
        (take harvest) => finish(harvest),
      )
    }
  })

  report.cases
}

// The system doesn't map a large block of zeros until it's used, and a harvest mustn't be timed
// waiting for that. So the list is filled with ones, and the tracker is a copy and not a new one.
fn prepare(blank: Tracker, writes: [Page]) -> Harvest {
  // There's room for the result and a spare row of eight, so the harvest never grows the list.
  var harvest = Harvest { pages: List.filled(writes.size + 8, Page(1)), tracker: copy blank }
  harvest.tracker.mark_all(writes)
  harvest
}

fn finish(take harvest: Harvest) -> Harvest {
  harvest.tracker.harvest(edit harvest.pages)
  harvest
}

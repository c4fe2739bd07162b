// Times each tracker's harvest on a trace's passes, grouped by how many pages they dirty.
//
// - A band is the passes of one row. This file makes the bands, and the rows from their times.
// - A lap is one run through the passes that are being timed. plain_timing.stet and
//   partial_timing.stet each run the laps for one table.
// - A turn is the laps that one tracker runs at a stretch, and a round is a turn for each tracker.
//   rounds.stet gives out the turns, and collects each tracker's times as a `timing.Case`.
// - A station is a tracker that's being timed, and is in stations.stet.
import extra/timing
import ./bitmap
import ./partial_timing { time_partial_bands }
import ./plain_timing { time_plain_band }
import ./recorder { Recording }
import ./ring
import ./stations
import ./tracker { Kind }

const rounds = 20

// The measurements at one density. `dirty_pages` and `taken_pages` are means over its passes.
pub data Row { dirty_pages: F64, taken_pages: F64, pass_count: Size, cases: List<timing.Case> }
  where cases.size == Kind.all.size

pub fn Row.case(self, kind: Kind) -> read timing.Case { @cases[Int(kind)] }

// Each table has a row for each density, from the lowest to the highest.
pub data Tables { plain: List<Row> = [], partial: List<Row> = [] }

pub fn measure(recorded: Recording, time_per_case: Duration) -> Tables {
  // Only a station makes a bitmap, so no tracker is timed on memory of its own. A ring would make
  // one if it had none, but a station's always has.
  claim never uses bitmap.new except [stations.Station.new, ring.Ring.start_overflow]

  options = timing.Options { time_per_case, rounds }
  Tables { plain: plain_rows(recorded, options), partial: partial_rows(recorded, options) }
}

fn plain_rows(recorded: Recording, options: timing.Options) -> List<Row> {
  bands = table_bands(recorded, is_partial: false)
  bands.map(band => row_for(recorded, band, time_plain_band(recorded, band, options)))
}

fn partial_rows(recorded: Recording, options: timing.Options) -> List<Row> {
  bands = table_bands(recorded, is_partial: true)
  cases = time_partial_bands(recorded, bands, options)
  var rows = List<Row>()
  for at, band in bands { rows.push(row_for(recorded, band, cases[at])) }
  rows
}

fn table_bands(recorded: Recording, is_partial: Bool) -> List<List<Size>> {
  claim every band in result {
    not band.is_empty() and every pass in band {
      pass < recorded.passes.size and (recorded.passes[pass].request is not none) == is_partial
    }
  }

  dirty_counts = recorded.passes.map(pass => pass.dirty_count)
  density_bands(dirty_counts, pass => (recorded.passes[pass].request is not none) == is_partial)
}

fn row_for(recorded: Recording, band: [Size], take cases: List<timing.Case>) -> Row {
  require cases.size == Kind.all.size
  proved require every pass in band { pass < recorded.passes.size }

  Row {
    dirty_pages: band.sum(pass => F64(recorded.passes[pass].dirty_count)) / F64(band.size),
    taken_pages: band.sum(pass => F64(recorded.passes[pass].taken_count)) / F64(band.size),
    pass_count: band.size,
    cases,
  }
}

// Groups the wanted passes' positions into bands of 0, 1, 2, 3 to 4, 5 to 8 dirty pages and so on.
fn density_bands(dirty_counts: [Size], is_wanted: fn(Size) -> Bool) -> List<List<Size>> {
  claim every band in result {
    not band.is_empty() and every pass in band { pass < dirty_counts.size and is_wanted(pass) }
  }

  // Don't sort the passes by band. The library's sorts by a key have a claim that's only assumed,
  // and the timers' types rest on the claim above, so most proofs would count as assuming it too.
  var bands = List<List<Size>>()
  for pass, dirty_count in dirty_counts {
    if not is_wanted(pass) { continue }
    band = band_of(dirty_count)
    bands.grow_to(band + 1, [])
    bands[band].push(pass)
  }

  bands.filter(band => not band.is_empty())
}

fn band_of(dirty_count: Size) -> Int {
  if dirty_count == 0 { 0 } else { 1 + (dirty_count - 1).bit_width() }
}

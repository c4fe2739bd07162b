// Turns the measurements into text.
import unicode
import ./bench { Row }
import ./bitmap { PageCount }
import ./ring { SlotCount }
import ./tracker { Kind }
import ./winners { Outcome }

pub fn text(rows: [Row], page_count: PageCount, ring_slots: SlotCount) -> Text {
  memory = page_count.with_noun("page", "pages")
  slots = ring_slots.with_noun("slot", "slots")
  title = "Median time of one harvest, with {memory} of memory and a ring of {slots}\n"
  [title, times_table(rows, page_count), verdicts(rows, page_count)].join("\n")
}

fn times_table(rows: [Row], page_count: PageCount) -> Text {
  var lines: List<List<Text>> = [
    ["dirty pages", "density", "passes", "flat", "summary", "ring", "fastest"],
  ]
  for row in rows {
    lines.push([
      dirty_text(row),
      density_text(row, page_count),
      row.pass_count.with_commas(),
      time_text(row.case(:flat).median()),
      time_text(row.case(:summary).median()),
      time_text(row.case(:ring).median()),
      winners.fastest(row).map(kind => kind.name).join(" = "),
    ])
  }

  unicode.format_table(lines, List.filled(6, unicode.Align.right))
}

// Says where each tracker wins, and where it ties for first place.
fn verdicts(rows: [Row], page_count: PageCount) -> Text {
  var lines = ""
  for kind in Kind.all {
    wins = ranges_text(rows, page_count, kind, :wins)
    ties = ranges_text(rows, page_count, kind, :ties)
    lines.add(if wins.is_empty() { "{kind.name} never wins" } else { "{kind.name} wins at {wins}" })
    lines.add(if ties.is_empty() { "\n" } else { "; it ties at {ties}\n" })
  }

  lines
}

// Lists each run of neighboring rows in which the tracker has this outcome.
fn ranges_text(rows: [Row], page_count: PageCount, kind: Kind, outcome: Outcome) -> Text {
  var ranges = List<Text>()
  for run in rows.chunks_by(row => winners.outcome(row, kind)) {
    if winners.outcome(run[0], kind) != outcome { continue }
    low = density_text(run[0], page_count)
    high = density_text(run[run.size - 1], page_count)
    ranges.push(if run.size == 1 { low } else { "{low} to {high}" })
  }

  ranges.join(", ")
}

fn dirty_text(row: Row) -> Text {
  mean = row.dirty_pages.round().to_int() else panic("a mean of page counts fits in an Int")
  mean.with_commas()
}

// Shows two significant digits, however small the density is.
fn density_text(row: Row, page_count: PageCount) -> Text {
  percent = 100.0 * row.dirty_pages / F64(page_count)
  var places = 0
  while percent > 0.0 and percent * F64(10).powi(places) < 9.95 { places += 1 }
  if places > 100 {
    panic("one page in the largest memory only needs nine places")
  }

  "{percent.to_fixed(places)}%"
}

// One unit for all, so that times can be compared at a glance.
fn time_text(nanoseconds: F64) -> Text { "{(nanoseconds / 1000.0).to_fixed(2)} us" }

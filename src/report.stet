// Turns the measurements into text.
import unicode
import ./bench { Row }
import ./bitmap { PageCount }
import ./ring { SlotCount }
import ./tracker { Kind }

pub fn text(rows: [Row], page_count: PageCount, ring_slots: SlotCount) -> Text {
  memory = page_count.with_noun("page", "pages")
  slots = ring_slots.with_noun("slot", "slots")
  "Median time of one harvest, with {memory} of memory and a ring of {slots}\n\n"
    + times_table(rows, page_count)
}

fn times_table(rows: [Row], page_count: PageCount) -> Text {
  headings: List<Text> = ["dirty pages", "density", "passes"]
  var lines: List<List<Text>> = [headings + Kind.all.map(kind => "{kind.name}")]
  for row in rows {
    labels: List<Text> = [
      dirty_text(row),
      density_text(row, page_count),
      row.pass_count.with_commas(),
    ]
    lines.push(labels + Kind.all.map(kind => time_text(row.case(kind).median())))
  }

  unicode.format_table(lines, List.filled(6, unicode.Align.right))
}

fn dirty_text(row: Row) -> Text {
  mean = row.dirty_pages.round().to_int() else panic("a mean of page counts fits in an Int")
  mean.with_commas()
}

// Shows two significant digits, however small the density is.
fn density_text(row: Row, page_count: PageCount) -> Text {
  percent = 100.0 * row.dirty_pages / F64(page_count)
  var places = 0
  while percent > 0.0 and percent * F64(10).powi(places) < 9.95 { places += 1 }
  "{percent.to_fixed(places)}%"
}

// One unit for all, so that times can be compared at a glance.
fn time_text(nanoseconds: F64) -> Text { "{(nanoseconds / 1000.0).to_fixed(2)} us" }

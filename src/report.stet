// Turns the measurements into text.
import unicode
import ./bench { Row, Tables }
import ./bitmap { PageCount }
import ./ring { SlotCount }
import ./tracker { Kind }
import ./winners { Outcome }

// A table with no rows is left out.
pub fn text(tables: Tables, page_count: PageCount, ring_slots: SlotCount, core_count: Int) -> Text {
  memory = page_count.with_noun("page", "pages")
  slots = ring_slots.with_noun("slot", "slots")
  cores = core_count.with_noun("core", "cores")
  setting = "with {memory} of memory and a ring of {slots}, on at most {cores}"

  var sections = List<Text>()
  for (rows, is_partial) in [(tables.plain[..], false), (tables.partial[..], true)] {
    if rows.is_empty() { continue }
    title =
      "Median time of one {if is_partial { "partial harvest" } else { "harvest" }}, {setting}\n"
    scale = Scale.for_rows(rows, page_count)
    sections.extend([title, times_table(rows, scale, is_partial), verdicts(rows, scale)])
  }

  sections.join("\n")
}

fn times_table(rows: [Row], scale: Scale, shows_taken: Bool) -> Text {
  var headings: List<Text> = ["dirty pages", "density", "passes"]
  if shows_taken { headings.push("taken") }
  headings.extend(["flat", "summary", "ring", "fastest"])

  var lines: List<List<Text>> = [headings]
  for row in rows {
    var cells: List<Text> = [
      mean_text(row.dirty_pages),
      scale.density_text(row),
      row.pass_count.with_commas(),
    ]
    if shows_taken { cells.push(mean_text(row.taken_pages)) }
    for kind in Kind.all { cells.push(time_text(row.case(kind).median())) }
    cells.push(winners.fastest(row).map(kind => kind.name).join(" = "))
    lines.push(cells)
  }

  unicode.format_table(lines, List.filled(headings.size - 1, unicode.Align.right))
}

// Says where each tracker wins, and where it ties for first place.
fn verdicts(rows: [Row], scale: Scale) -> Text {
  var lines = ""
  for kind in Kind.all {
    wins = ranges_text(rows, scale, kind, :wins)
    ties = ranges_text(rows, scale, kind, :ties)
    lines.add(if wins.is_empty() { "{kind.name} never wins" } else { "{kind.name} wins at {wins}" })
    lines.add(if ties.is_empty() { "\n" } else { "; it ties at {ties}\n" })
  }

  lines
}

// Lists each run of neighboring rows in which the tracker has this outcome.
fn ranges_text(rows: [Row], scale: Scale, kind: Kind, outcome: Outcome) -> Text {
  var ranges = List<Text>()
  for run in rows.chunks_by(row => winners.outcome(row, kind)) {
    if winners.outcome(run[0], kind) != outcome { continue }
    low = scale.density_text(run[0])
    high = scale.density_text(run[run.size - 1])
    ranges.push(if run.size == 1 { low } else { "{low} to {high}" })
  }

  ranges.join(", ")
}

fn mean_text(pages: F64) -> Text {
  mean = pages.round().to_int() else panic("a mean of page counts fits in an Int")
  mean.with_commas()
}

// Rows are at least a page apart, so this tells them apart in the largest memory.
const max_digits = 11

type Digits = Int where 2 <= it <= max_digits

// Densities are shown to this many significant digits, however small they are.
type Scale { page_count: PageCount, digits: Digits }

// The verdicts name a row by its density, so this takes the fewest digits that tell all rows apart.
fn Scale.for_rows(rows: [Row], page_count: PageCount) -> Scale {
  for digits in 2..max_digits {
    scale = Scale { page_count, digits }
    if Set.of(rows.map(row => scale.density_text(row))).size == rows.size { return scale }
  }

  Scale { page_count, digits: max_digits }
}

fn Scale.density_text(self, row: Row) -> Text {
  percent = 100.0 * row.dirty_pages / F64(@page_count)

  // With another place, a number this large would round to one digit too many.
  enough = F64(10).powi(@digits - 1) - 0.05
  var places = 0
  while percent > 0.0 and percent * F64(10).powi(places) < enough { places += 1 }
  if places > 100 { panic("one page in the largest memory only needs 18 places") }

  "{percent.to_fixed(places)}%"
}

// One unit for all, so that times can be compared at a glance.
fn time_text(nanoseconds: F64) -> Text { "{(nanoseconds / 1000.0).to_fixed(2)} us" }

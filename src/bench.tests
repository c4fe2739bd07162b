import ./clocks
import ./helpers { record, record_plain }
import ./model { Step }
import ./portions { Portion, Request }
import ./winners

test "passes are grouped by powers of two, from the sparsest" {
  expect density_bands([9, 0, 4, 3, 8, 5, 1, 2, 0], _ => true)
    == [[1, 8], [6], [7], [2, 3], [4, 5], [0]]
}

test "a row counts dirty pages and not writes, and has a case for each tracker" {
  rows = measure(record_plain([[1, 2, 3], [7, 7, 7, 7], [4, 5, 6, 7]]), 1ms).plain
  expect rows.map(row => (row.dirty_pages, row.pass_count)) == [(1.0, 1), (3.5, 2)]
  for kind in Kind.all { expect rows[0].case(kind).name == kind.name }
}

test "leftovers count as dirty in both tables, and a harvest's form decides its table" {
  recorded = record([
    Step {
      writes: [1, 2, 3, 4],
      request: Request.portion(Portion { first: 0, last: 99, limit: 1 }),
    },
    Step { request: Request.portion(Portion { first: 3, last: 9, limit: 9 }) },
    Step { writes: [2, 50] },
    Step { writes: [7], request: Request.portion(Portion { first: 0, last: 99, limit: 9 }) },
  ])

  tables = measure(recorded, 1ms)
  expect tables.plain.map(row => (row.dirty_pages, row.pass_count)) == [(2.0, 1)]
  expect tables.partial.map(row => (row.dirty_pages, row.pass_count, row.taken_pages))
    == [(1.0, 1, 1.0), (3.5, 2, 1.5)]
}

test "trackers that take the same time tie, even on a machine whose speed drifts"
    with FineClock = clocks.Drifting {} {
  FineClock.direction = each(1, -1)
  FineClock.phase = each(0..10) * clocks.drift_readings / 10
  request = each(none, some(Request.portion(Portion { first: 0, last: 99, limit: 9 })))
  tables = measure(record([Step { writes: [1, 2, 3], request }]), 1us)
  for row in tables.plain + tables.partial { expect winners.fastest(row) == Kind.all }
}

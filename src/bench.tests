import ./bitmap { Page }
import ./recorder { Recorder }
import ./traces { Trace }

fn record(passes: List<List<Page>>) -> Recording {
  var recorder = Recorder(100, 2)
  Trace { page_count: 100, passes }.tell(edit recorder)
  recorder.finish()
}

test "passes are grouped by powers of two, from the sparsest" {
  expect density_bands([9, 0, 4, 3, 8, 5, 1, 2, 0]) == [[1, 8], [6], [7], [2, 3], [4, 5], [0]]
}

test "a row counts dirty pages and not writes, and has a case for each tracker" {
  rows = measure(record([[1, 2, 3], [7, 7, 7, 7], [4, 5, 6, 7]]), 1ms)
  expect rows.map(row => (row.dirty_pages, row.pass_count)) == [(1.0, 1), (3.5, 2)]
  for kind in Kind.all { expect rows[0].case(kind).name == kind.name }
}

import extra/timing

// A row in which each tracker took the same time in all of its rounds.
fn steady_row(dirty_pages: F64, times: [F64; 3]) -> Row {
  cases = Kind.all.map(kind => timing.Case {
    name: kind.name,
    samples_ns: List.filled(20, times[Int(kind)]),
  })

  Row { dirty_pages, pass_count: 32, cases }
}

test "a density has two significant digits" {
  densities = [0.0, 4.0, 9999.0, 12_600.0, 900_000.0, 1e6].map(
    dirty_pages => density_text(steady_row(dirty_pages, [1.0; 3]), 1_000_000)
  )
  expect densities == ["0%", "0.00040%", "1.0%", "1.3%", "90%", "100%"]
}

test "the whole report" {
  rows = [
    steady_row(3.6, [2000.0, 300.0, 40.0]),
    steady_row(9000.0, [90_000.0, 91_000.0, 120_000.0]),
  ]
  expect text(rows, 10_000, 4096) == """
    Median time of one harvest, with 10,000 pages of memory and a ring of 4,096 slots

    dirty pages  density  passes      flat   summary       ring
              4   0.036%      32   2.00 us   0.30 us    0.04 us
          9,000      90%      32  90.00 us  91.00 us  120.00 us

    """
}

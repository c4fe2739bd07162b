import sim
import ./rows { steady_row }

test "a density has two significant digits" {
  scale = Scale { page_count: 1_000_000, digits: 2 }
  densities = [0.0, 4.0, 9999.0, 12_600.0, 900_000.0, 1e6].map(
    dirty_pages => scale.density_text(steady_row(dirty_pages, [1.0; 3]))
  )
  expect densities == ["0%", "0.00040%", "1.0%", "1.3%", "90%", "100%"]
}

test "rows that are a page apart in the largest memory have different densities" {
  rows = [1, 1 << 31, (1 << 31) + 1].map(count => steady_row(F64(count), [1.0; 3]))
  scale = Scale.for_rows(rows, bitmap.max_pages)
  expect rows.map(row => scale.density_text(row))
    == ["0.00000002328306437%", "50.00000000%", "50.00000002%"]
}

test "a report has a heading, a row for each density and a verdict for each tracker" {
  rows = [
    steady_row(3.6, [2000.0, 300.0, 40.0]),
    steady_row(8.0, [2000.0, 400.0, 80.0]),
    steady_row(64.0, [3000.0, 900.0, 1500.0]),
    steady_row(500.0, [9000.0, 9000.0, 8000.0]),
    steady_row(9000.0, [90_000.0, 91_000.0, 120_000.0]),
  ]

  expect text(Tables { plain: rows }, 10_000, 4096, 1) == """
    Median time of one harvest, with 10,000 pages of memory and a ring of 4,096 slots, on at most 1 core

    dirty pages  density  passes      flat   summary       ring  fastest
              4   0.036%      32   2.00 us   0.30 us    0.04 us  ring
              8   0.080%      32   2.00 us   0.40 us    0.08 us  ring
             64    0.64%      32   3.00 us   0.90 us    1.50 us  summary
            500     5.0%      32   9.00 us   9.00 us    8.00 us  ring
          9,000      90%      32  90.00 us  91.00 us  120.00 us  flat = summary

    flat never wins; it ties at 90%
    summary wins at 0.64%; it ties at 90%
    ring wins at 0.036% to 0.080%, 5.0%

    """
}

test "partial harvests have their own table and verdicts, which needn't follow a first one" {
  plain = [steady_row(8.0, [2000.0, 400.0, 80.0])]
  partial = [
    Row { ..steady_row(8.0, [100.0, 200.0, 300.0]), taken_pages: 0.4 },
    Row { ..steady_row(9000.0, [900.0, 900.0, 1000.0]), taken_pages: 1023.5 },
  ]

  second = """
    Median time of one partial harvest, with 10,000 pages of memory and a ring of 1 slot, on at most 4 cores

    dirty pages  density  passes  taken     flat  summary     ring  fastest
              8   0.080%      32      0  0.10 us  0.20 us  0.30 us  flat
          9,000      90%      32  1,024  0.90 us  0.90 us  1.00 us  flat = summary

    flat wins at 0.080%; it ties at 90%
    summary never wins; it ties at 90%
    ring never wins

    """
  expect text(Tables { partial }, 10_000, 1, 4) == second
  expect text(Tables { plain, partial }, 10_000, 1, 4)
    == "{text(Tables { plain }, 10_000, 1, 4)}\n{second}"
}

test "two winners aren't named at one density, where the ring just overflows" {
  rows = [steady_row(4096.0, [2000.0, 1800.0, 200.0]), steady_row(4097.0, [2000.0, 1800.0, 2200.0])]
  expect text(Tables { plain: rows }, 1 << 20, 4096, 1).lines().last_items(2)
    == ["summary wins at 0.3907%", "ring wins at 0.3906%"]
}

fn percent_in(label: Str) -> F64 {
  label.trim_suffix("%").to_float() else panic("it's a density")
}

// Whether a list such as "1% to 2%, 5%" takes in this density.
fn covers(ranges: Str, percent: F64) -> Bool {
  ranges.split(',').any(range => {
    ends = range.words().filter(word => word != "to").map(word => percent_in(word))
    ends[0] <= percent <= ends[ends.size - 1]
  })
}

fn some_time() -> F64 { sim.one_of([100.0, 200.0]) }

// Rows are closest when they're on each side of a power of two.
test "a reader who looks up a row's density in the verdicts finds just that row's result" (
  page_count: PageCount,
  powers: List<u8>,
) {
  counts = powers
    .flat_map(power => [0, 1].map(more => (1 << Int(power % 33)) + more * sim.one_of([1, 2, 50])))
    .filter(count => count < page_count)
  rows = Set.of(counts + [0, page_count])
    .keys()
    .sorted()
    .map(count => steady_row(F64(count), [some_time(), some_time(), some_time()]))

  report = text(Tables { plain: rows }, page_count, 4096, 1)
  lines = report.lines()
  for index, row in rows {
    percent = percent_in(lines[3 + index].words().list()[1])
    exact = 100.0 * row.dirty_pages / F64(page_count)
    expect (percent - exact).abs() <= 0.05 * exact

    for kind in Kind.all {
      (wins, ties) = lines[4 + rows.size + Int(kind)].cut_text("; it ties at ")
      outcome = winners.outcome(row, kind)
      expect (wins.strip_prefix("{kind.name} wins at ") is some(at) and covers(at, percent))
        == (outcome is :wins)
      expect (ties is some(at) and covers(at, percent)) == (outcome is :ties)
    }
  }
}

import sim
import ./rows { row_of, steady_row }

test "a tracker that's clearly the fastest wins" {
  expect fastest(steady_row(1.0, [100.0, 200.0, 300.0])) == [:flat]
  expect fastest(steady_row(1.0, [300.0, 100.0, 110.0])) == [:summary]
  expect fastest(steady_row(1.0, [300.0, 200.0, 100.0])) == [:ring]
}

test "times within 5% tie" {
  row = steady_row(1.0, [104.0, 100.0, 200.0])
  expect Kind.all.map(kind => outcome(row, kind)) == [:ties, :ties, :loses]
  expect fastest(steady_row(1.0, [100.0; 3])) == Kind.all
}

test "a lower median doesn't win if the rounds disagree" {
  row = row_of(1.0, (kind, round) => if kind is not :ring {
    100.0
  } else if round < 11 {
    50.0
  } else {
    200.0
  })

  expect fastest(row) == Kind.all
}

test "a harvest that's too short to measure only beats a much longer one" {
  expect fastest(steady_row(0.0, [2000.0, 100.0, 15.0])) == [:ring]
  expect fastest(steady_row(0.0, [2000.0, 30.0, 15.0])) == [:summary, :ring]
  expect fastest(steady_row(0.0, [19.0, 1.0, 0.0])) == Kind.all
}

test "a median that's too short to measure doesn't win if the rounds disagree" {
  row = row_of(0.0, (kind, round) => if kind is not :ring {
    100.0
  } else if round < 11 {
    15.0
  } else {
    5000.0
  })

  expect fastest(row) == Kind.all
}

test "some tracker is always named, and a sole winner beat both of the others" (
  times: [[u8; 4]; 3],
) {
  row = row_of(1.0, (kind, round) => F64(times[Int(kind)][round % 4]))
  expect not fastest(row).is_empty()
  if fastest(row) is [winner] {
    for other in Kind.all.filter(kind => kind != winner) {
      expect row.case(winner).median() <= row.case(other).median()
      expect row.case(winner).compare(row.case(other)) is :faster(_) | :too_short
    }
  }
}

// The odds that a coin comes up heads in at least this many of its tosses.
fn odds_of(heads: Size, tosses: Size) -> F64 {
  var ways = 1, total = 0
  for tails in 0..=tosses - heads {
    total += ways
    ways = ways * (tosses - tails) / (tails + 1)
  }

  F64(total) / F64(1 << tosses)
}

// As in a real run, the trackers may differ in their overheads and in how many rounds they got.
fn noisy_case(kind: Kind) -> timing.Case {
  usual = sim.one_of([0.0, 15.0, 90.0, 100.0, 300.0, 2000.0])
  (odd, odd_in_ten) = (sim.one_of([1.0, 100.0, 5000.0]), Sim.below(6))
  timing.Case {
    name: kind.name,
    samples_ns: List.filled_by(sim.one_of([6, 13, 20]), _ => if Sim.below(10) < odd_in_ten {
      odd
    } else {
      usual
    }),
    overhead_ns: sim.one_of([2.0, 10.0, 50.0]),
  }
}

// This counts the rounds itself, so it checks the timer's comparison as well.
test "no tracker loses unless another took less time in too many rounds for chance" (_run: u8) {
  for _ in 0..50 {
    row = Row {
      dirty_pages: 1.0,
      taken_pages: 1.0,
      pass_count: 1,
      cases: Kind.all.map(kind => noisy_case(kind)),
    }

    for loser in Kind.all.filter(kind => outcome(row, kind) is :loses) {
      expect fastest(row).any(kind => {
        (mine, theirs) = (row.case(kind).samples_ns, row.case(loser).samples_ns)
        gaps = List.filled_by(min(mine.size, theirs.size), round => theirs[round] - mine[round])
        odds_of(gaps.count(gap => gap > 0.0), gaps.count(gap => gap != 0.0)) < 1.0 / 25.0
      })
    }
  }
}

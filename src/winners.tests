import ./rows { row_of, steady_row }

test "a tracker that's clearly the fastest wins" {
  expect fastest(steady_row(1.0, [100.0, 200.0, 300.0])) == [:flat]
  expect fastest(steady_row(1.0, [300.0, 100.0, 110.0])) == [:summary]
  expect fastest(steady_row(1.0, [300.0, 200.0, 100.0])) == [:ring]
}

test "times within 5% tie" {
  row = steady_row(1.0, [104.0, 100.0, 200.0])
  expect Kind.all.map(kind => outcome(row, kind)) == [:ties, :ties, :loses]
  expect fastest(steady_row(1.0, [100.0; 3])) == Kind.all
}

test "a lower median doesn't win if the rounds disagree" {
  row = row_of(1.0, (kind, round) => if kind is not :ring {
    100.0
  } else if round < 11 {
    50.0
  } else {
    200.0
  })

  expect fastest(row) == Kind.all
}

test "a harvest that's too short to measure only beats a much longer one" {
  expect fastest(steady_row(0.0, [2000.0, 100.0, 15.0])) == [:ring]
  expect fastest(steady_row(0.0, [2000.0, 30.0, 15.0])) == [:summary, :ring]
  expect fastest(steady_row(0.0, [19.0, 1.0, 0.0])) == Kind.all
}

test "a median that's too short to measure doesn't win if the rounds disagree" {
  row = row_of(0.0, (kind, round) => if kind is not :ring {
    100.0
  } else if round < 11 {
    15.0
  } else {
    5000.0
  })

  expect fastest(row) == Kind.all
}

test "some tracker is always named, and a sole winner beat both of the others" (
  times: [[u8; 4]; 3],
) {
  row = row_of(1.0, (kind, round) => F64(times[Int(kind)][round % 4]))
  expect not fastest(row).is_empty()
  if fastest(row) is [winner] {
    for other in Kind.all.filter(kind => kind != winner) {
      expect row.case(winner).median() <= row.case(other).median()
      expect row.case(winner).compare(row.case(other)) is :faster(_) | :too_short
    }
  }
}

import ./clocks
import ./helpers { record }
import ./model { Step }
import ./portions { Portion, Request }

// The list has the lap's last harvest, so each prefix of a trace shows one.
test "each timed harvest takes what it would in its own trace, whichever tracker went before" (
  kinds: [Kind; 3],
) {
  (first, second) = (model.some_steps(9000), model.some_steps(9000))
  for at, step in second {
    if step.request is none { continue }
    var recorded = record(first, 9000, 4)
    recorded.append(record(second[..=at], 9000, 4))
    var timer = PartialTimer(recorded, [])
    for kind in kinds {
      _ = timer.turn(kind, 0.0)
      expect timer.station.pages == model.harvests(second)[at]
    }
  }
}

test "a case has the mean time of one harvest, and slow ones stop after six rounds"
    with FineClock = clocks.Ticking {} {
  (time_per_case, rounds) = each((200us, 20), (1us, 6))
  step = Step { writes: [1, 2], request: Request.portion(Portion { first: 0, last: 9, limit: 1 }) }
  options = timing.Options { time_per_case, rounds: 20 }
  expected = Kind.all.map(kind => timing.Case {
    name: kind.name,
    samples_ns: List.filled(rounds, 1000.0),
    overhead_ns: 1000.0,
  })

  recorded = record([step, Step {}, step, step], 9000, 4)
  expect time_partial_bands(recorded, [[0, 2], [3]], options) == [expected, expected]
}

test "only the words of abandoned pages are cleared" {
  lowest = Request.portion(Portion { first: 0, last: 8999, limit: 1 })
  steps = [
    Step { writes: [1, 70, 200, 8999], request: lowest },
    Step { request: lowest },
    Step { writes: [4096] },
    Step { writes: [5], request: lowest },
    Step { writes: [5, 64], request: lowest },
  ]

  expect PartialTimer(record(steps, 9000, 4), []).abandoned == [[], [3, 140], [], [], [1]]
}

test "in six rounds, each tracker follows each of the others equally often" {
  var turns = List<Kind>()
  _ = run(timing.Options { time_per_case: 1ms, rounds: 6 }, 1, 1.0, (kind, _) => {
    turns.push(kind)
    [0.0]
  })

  // The last to warm up comes just before the first that's timed.
  pairs = List.filled_by(18, at => (turns[at + 2], turns[at + 3]))
  for first in Kind.all {
    for second in Kind.all.filter(kind => kind != first) {
      expect pairs.count(pair => pair == (first, second)) == 3
    }
  }
}

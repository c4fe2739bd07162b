// `bench`, through the real main.
import server/scenarios { CommandResult, run_command, write_file }
import ./main { expect_refused, with_tool }

// The simulated clock stands still, so every time is 0.
test "bench puts the passes of all its traces in one table" with scenarios {
  with_tool(() => {
    expect run_command("bench boot - --ring-slots 2", input: "pages 10000\n5\nharvest")
      == CommandResult {
        stdout: """
          Median time of one harvest, with 10,000 pages of memory and a ring of 2 slots, on at most 3 cores

          dirty pages  density  passes     flat  summary     ring  fastest
                    0       0%       1  0.00 us  0.00 us  0.00 us  flat = summary = ring
                    1   0.010%       2  0.00 us  0.00 us  0.00 us  flat = summary = ring
                    3   0.030%       1  0.00 us  0.00 us  0.00 us  flat = summary = ring

          flat never wins; it ties at 0% to 0.030%
          summary never wins; it ties at 0% to 0.030%
          ring never wins; it ties at 0% to 0.030%

          """,
      }
  })
}

test "bench puts `harvest next` in the second table, even if it takes everything" with scenarios {
  input = "pages 10\n1\n2\n3\n4\nharvest next 1\nharvest next 9\nharvest\n"
  with_tool(() => {
    lines = run_command("bench -", input).stdout.lines().map(line => copy line)
    expect lines[3].words().list()[..3] == ["0", "0%", "1"]
    expect lines[9].starts_with("Median time of one partial harvest")
    expect lines[12].words().list()[..4] == ["4", "35%", "2", "2"] and lines.size == 17
  })
}

test "bench starts each trace clean, whatever the one before it left" with scenarios {
  input = "pages 10\n1\n2\n3\n4\nharvest limit 1\n"
  with_tool(() => {
    write_file("left", input)
    lines = run_command("bench left - small", input).stdout.lines().map(line => copy line)
    expect lines[3].words().list()[..3] == ["0", "0%", "1"]
    expect lines[9].starts_with("Median time of one partial harvest")
    expect lines[12].words().list()[..4] == ["4", "40%", "2", "1"] and lines.size == 17
  })
}

test "bench refuses traces of different memories" with scenarios {
  with_tool(() => {
    expect run_command("bench boot small") == CommandResult {
      exit_code: 2,
      stderr: "harvest: small and boot have different sizes of memory\n",
    }
  })
}

test "bench refuses a second trace that's missing, or is of one page more" with scenarios {
  (second, error) = each(
    ("b.trace", "b.trace and a.trace have different sizes of memory"),
    ("missing.trace", "\"missing.trace\": no such file or folder"),
  )
  with_tool(() => {
    write_file("a.trace", "pages 100\n5\nharvest\n")
    write_file("b.trace", "pages 101\n5\nharvest\n")
    expect run_command("bench a.trace {second}")
      == CommandResult { exit_code: 2, stderr: "harvest: {error}\n" }
  })
}

test "bench blames the `pages` line of a trace that has no pass" with scenarios {
  expect_refused(
    "bench",
    "# nothing was recorded\npages 100\n",
    "line 2: the trace has to end with `harvest`",
  )
}

test "bench refuses a page outside memory, after a tab in the `pages` line" with scenarios {
  expect_refused(
    "bench",
    "pages\t100\n5\n100\nharvest\n",
    "line 3: this page is past the end of memory",
  )
}

test "bench refuses a bad harvest line, and prints no report" with scenarios {
  (lines, error) = each(
    (
      "harvest 0 99\n# one too far\nharvest 0 100 limit 1\n",
      "line 5: this range goes past the end of memory",
    ),
    (
      "harvest next 1\nharvest 0 9 next 2\n",
      "line 4: expected `harvest`, `harvest A B`, `harvest limit N`, `harvest A B limit N` or `harvest next N`",
    ),
  )
  expect_refused("bench", "pages 100\n5\n{lines}", error)
}

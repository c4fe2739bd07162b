// These tests run the real main on a simulated machine.
import server/scenarios { CommandResult, run_command }
import ./plain_parser

const boot = "pages 10000\n9999\n3\n64\n3\nharvest\nharvest\n3\nharvest\n"

fn with_tool(scene: fn()) {
  files = [("boot", boot), ("small", "pages 10\nharvest\n"), ("bad", "pages 10\n10\nharvest\n")]
  scenarios.run(
    main,
    autostart: false,
    settings: ["STET_CORES=3"],
    files: files.map(x => (x.0, x.1.bytes)),
    scene,
  )
}

test "replay prints the same harvests with every tracker" with scenarios {
  expected = CommandResult { stdout: "3 64 9999\n\n3\n" }
  with_tool(() => {
    for kind in Kind.all {
      expect run_command("replay boot --tracker {kind.name}") == expected
    }

    expect run_command("replay boot --tracker ring --ring-slots 2") == expected
    expect run_command("replay -", input: boot) == expected
  })
}

test "a trace that can't be used exits with 2" with scenarios {
  with_tool(() => {
    expect run_command("replay missing")
      == CommandResult { exit_code: 2, stderr: "harvest: \"missing\": no such file or folder\n" }
    expect run_command("replay bad") == CommandResult {
      exit_code: 2,
      stderr: "harvest: bad: line 2: this page is past the end of memory\n",
    }

    expect run_command("replay boot --ring-slots 0").exit_code == 2
  })
}

test "generate prints a trace that replay accepts" with scenarios {
  with_tool(() => {
    generated = run_command("generate --pages 10 --seed 7")
    expect plain_parser.parse(generated.stdout) == sweep.generate(10, 7)

    harvests = run_command("replay -", input: generated.stdout).stdout.lines()
    expect harvests.map(line => line.words().count()).chunks(32).map(sizes => sizes.sum())
      == [4 * 32, 8 * 32, 9 * 32]
  })
}

// The simulated clock stands still, so every time is 0.
test "bench puts the passes of all its traces in one table" with scenarios {
  with_tool(() => {
    expect run_command("bench boot - --ring-slots 2", input: "pages 10000\n5\nharvest")
      == CommandResult {
        stdout: """
          Median time of one harvest, with 10,000 pages of memory and a ring of 2 slots, on at most 3 cores

          dirty pages  density  passes     flat  summary     ring  fastest
                    0       0%       1  0.00 us  0.00 us  0.00 us  flat = summary = ring
                    1   0.010%       2  0.00 us  0.00 us  0.00 us  flat = summary = ring
                    3   0.030%       1  0.00 us  0.00 us  0.00 us  flat = summary = ring

          flat never wins; it ties at 0% to 0.030%
          summary never wins; it ties at 0% to 0.030%
          ring never wins; it ties at 0% to 0.030%

          """,
      }
  })
}

test "bench refuses traces of different memories" with scenarios {
  with_tool(() => {
    expect run_command("bench boot small") == CommandResult {
      exit_code: 2,
      stderr: "harvest: small and boot have different sizes of memory\n",
    }
  })
}

test "a pass, a line and the count of lines all carry on from block to block" with scenarios {
  text = "pages 100\n#{"-".repeat(600_000)}\n{"42\n".repeat(100_000)}7\nharvest\n"
  with_tool(() => {
    expect run_command("replay -", input: text) == CommandResult { stdout: "7 42\n" }
    expect run_command("replay -", input: text + "x") == CommandResult {
      exit_code: 2,
      stderr: "harvest: -: line 100005: expected a page number or `harvest`\n",
    }
  })
}

// `replay`, through the real main.
import server/scenarios { CommandResult, run_command, write_file }
import ./main { boot, expect_refused, with_tool }
import ./tracker { Kind }

// Plain harvests

test "replay prints the same harvests with every tracker" with scenarios {
  expected = CommandResult { stdout: "3 64 9999\n\n3\n" }
  with_tool(() => {
    for kind in Kind.all {
      expect run_command("replay boot --tracker {kind.name}") == expected
    }

    expect run_command("replay boot --tracker ring --ring-slots 2") == expected
    expect run_command("replay -", input: boot) == expected
  })
}

test "pages far apart in 1 TiB come out of a ring of one slot" with scenarios {
  passes = ["0 67000001 134000002 201000003", "100003 67100004 134100005 201100006"]
  input =
    "pages 268435456\n" + passes.map(pages => pages.replace(" ", "\n") + "\nharvest\n").join("")
  with_tool(() => {
    expect run_command("replay - --tracker ring --ring-slots 1", input)
      == CommandResult { stdout: passes.join("\n") + "\n" }
  })
}

// Ranges and limits

test "a range leaves the pages around it" with scenarios {
  input = "pages 1000\n70\n3\n70\n64\n63\n62\n71\n999\nharvest 63 70\nharvest 63 70\n64\nharvest\n"
  with_tool(() => {
    expect run_command("replay - --tracker flat", input)
      == CommandResult { stdout: "63 64 70\n\n3 62 64 71 999\n" }
  })
}

test "a page that a range leaves comes out of the next plain harvest" with scenarios {
  passes = [0, 7].map(first => List.filled_by(16, at => "{first + at * 251}"))
  input = "pages 268435456\n"
    + passes.map(pages => pages.join("\n") + "\n9999\nharvest 0 4095\nharvest\n").join("")
  with_tool(() => {
    expect run_command("replay - --tracker flat", input)
      == CommandResult { stdout: passes.map(pages => pages.join(" ") + "\n9999\n").join("") }
  })
}

test "a limit leaves the highest pages, even in a ring that overflows" with scenarios {
  input = "pages 1000\n500\n10\n300\n10\n20\nharvest limit 2\n300\n5\nharvest limit 2\n10\nharvest limit 5\n7\nharvest\n"
  with_tool(() => {
    expect run_command("replay - --tracker ring --ring-slots 2", input)
      == CommandResult { stdout: "10 20\n5 300\n10 500\n7\n" }
  })
}

test "a limit counts within its range" with scenarios {
  input = "pages 10000\n8192\n4095\n4096\n4097\n8190\n8191\n0\nharvest 4096 9999 limit 3\nharvest 4095 4095\nharvest 1 8191 limit 4294967296\nharvest\n"
  with_tool(() => {
    expect run_command("replay - --tracker summary", input)
      == CommandResult { stdout: "4096 4097 8190\n4095\n8191\n0 8192\n" }
  })
}

test "a trace may end with pages still dirty, at the top of the largest memory" with scenarios {
  writes = "4294967295\n9\n4294967295\n9\n4294967294\n12\n"
  harvests = "harvest\t4294967295  4294967295 # the last page\nharvest 10 4294967295\tlimit 1\n"
  with_tool(() => {
    write_file("top.trace", "pages 4294967296\n{writes}{harvests}harvest limit 1\n")
    expect run_command("replay top.trace --tracker ring")
      == CommandResult { stdout: "4294967295\n12\n9\n" }
  })
}

// `harvest next`

fn expect_replay(input: Str, stdout: Str) {
  with_tool(() => {
    for options in ["flat", "summary", "ring", "ring --ring-slots 2"] {
      expect run_command("replay - --tracker {options}", input) == CommandResult { stdout }
    }
  })
}

test "`harvest next` carries on past pages that were written again" with scenarios {
  expect_replay(
    "pages 1000\n900\n2\n500\n1\nharvest next 2\n1\n2\nharvest next 2\nharvest next 2\n",
    "1 2\n500 900\n1 2\n",
  )
}

test "writes and other harvests don't move the place of `harvest next`" with scenarios {
  expect_replay(
    "pages 1000\n50\n40\n30\n20\n10\nharvest next 1\nharvest limit 1\n5\n15\nharvest 40 40\n"
      + "harvest next 1\nharvest\n3\n17\nharvest next 1\nharvest next 1\n",
    "10\n20\n40\n15\n5 30 50\n17\n3\n",
  )
}

test "a `harvest next` that takes nothing leaves the place alone" with scenarios {
  expect_replay(
    "pages 10000\n4095\nharvest next 5\nharvest next 5\n4095\n4096\n0\n8192\n"
      + "harvest next 2\nharvest next 1\nharvest next 4294967296\n",
    "4095\n\n4096 8192\n0\n4095\n",
  )
}

test "a `harvest next` that goes round is sorted, and stops after the last page it came to"
    with scenarios {
  expect_replay(
    "pages 100\n50\nharvest next 1\n90\n10\n20\nharvest next 2\n5\n95\nharvest next 1\n",
    "50\n10 90\n20\n",
  )
}

test "`harvest next` goes back to 0 after the last page of the largest memory" with scenarios {
  input = "pages 4294967296\n4294967295\n7\n7\nharvest next 1\n7\n"
    + "harvest\tnext  1 # the last page\n4294967295\nharvest next 1\n"
  with_tool(() => {
    expect run_command("replay - --tracker ring", input)
      == CommandResult { stdout: "7\n4294967295\n7\n" }
  })
}

test "`harvest next` keeps its place as a ring overflows and empties again" with scenarios {
  input = "pages 200\n120\nharvest next 1\n199\n130\n64\n5\n63\nharvest next 4\n62\n150\n"
    + "harvest next 2\nharvest next 9\n"
  with_tool(() => {
    expect run_command("replay - --tracker ring --ring-slots 3", input)
      == CommandResult { stdout: "120\n5 63 130 199\n64 150\n62\n" }
  })
}

// The text of a trace

test "tabs can separate `pages` from its number" with scenarios {
  top = "# a guest\r\n\r\npages\t \t4294967296\t# 16 TiB\r\n4294967295\r\n0\r\n"
    + "harvest\tnext 1\r\nharvest\r\n"
  with_tool(() => {
    expect run_command("replay -", input: "pages\t1000\n70\n3\n70\nharvest\n")
      == CommandResult { stdout: "3 70\n" }

    write_file("top.trace", top)
    expect run_command("replay top.trace --tracker ring")
      == CommandResult { stdout: "0\n4294967295\n" }
  })
}

test "any number in a trace may have leading zeros" with scenarios {
  input = "pages 0100\nharvest\n007\n  099 # the last page\n00000000000000000007\n"
    + "harvest 008 0099 limit 01\nharvest"
  with_tool(() => {
    expect run_command("replay - --tracker flat", input) == CommandResult { stdout: "\n99\n7\n" }
  })
}

test "a pass, a line and the count of lines all carry on from block to block" with scenarios {
  text = "pages 100\n#{"-".repeat(600_000)}\n{"42\n".repeat(100_000)}7\nharvest\n"
  with_tool(() => {
    expect run_command("replay -", input: text) == CommandResult { stdout: "7 42\n" }
    expect run_command("replay -", input: text + "x") == CommandResult {
      exit_code: 2,
      stderr: "harvest: -: line 100005: expected a page number or `harvest`\n",
    }
  })
}

// What's refused

test "replay exits with 2 for a missing file, a bad trace or a bad option" with scenarios {
  with_tool(() => {
    expect run_command("replay missing")
      == CommandResult { exit_code: 2, stderr: "harvest: \"missing\": no such file or folder\n" }
    expect run_command("replay bad") == CommandResult {
      exit_code: 2,
      stderr: "harvest: bad: line 2: this page is past the end of memory\n",
    }

    expect run_command("replay boot --ring-slots 0").exit_code == 2
  })
}

test "replay refuses a ring of no slots, and names the option" with scenarios {
  with_tool(() => {
    refused = run_command("replay - --tracker ring --ring-slots 0", "pages 100\n5\nharvest\n")
    expect refused.exit_code == 2 and refused.stdout == ""
    expect refused.stderr.contains("--ring-slots")
  })
}

test "replay refuses a `pages` line that has no gap, or two numbers" with scenarios {
  (input, line) =
    each(("# no gap\npages1000\n5\nharvest\n", 2), ("\n\npages\t100\t200\n5\nharvest\n", 3))
  expect_refused("replay", input, "line {line}: expected `pages N`, with N from 1 to 4294967296")
}

test "replay refuses a bad range or limit, and prints no harvest" with scenarios {
  (lines, error) = each(
    ("harvest 0 9\nharvest 9 8\n", "line 4: this range's first page is above its last"),
    (
      "harvest limit 1\n6\n7\nharvest limit 0\n",
      "line 6: the limit has to be from 1 to 4294967296",
    ),
    ("harvest next 1\n6\nharvest next 0\n", "line 5: the limit has to be from 1 to 4294967296"),
  )
  expect_refused("replay", "pages 100\n5\n{lines}", error)
}

test "replay blames the last write of a trace that's cut short, and prints nothing" with scenarios {
  expect_refused(
    "replay",
    "pages 100\n5\nharvest\n6\n7\n\n# cut short\n",
    "line 5: the trace has to end with `harvest`",
  )
}

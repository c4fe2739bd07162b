// `generate`, through the real main.
import server/scenarios { CommandResult, run_command }
import ./main { with_tool }
import ./model { Script }
import ./plain_parser
import ./portions { Portion, Request }
import ./sweep

test "generate prints a trace that replay accepts" with scenarios {
  with_tool(() => {
    generated = run_command("generate --pages 10 --seed 7")
    expect plain_parser.parse(generated.stdout) == Script.of(sweep.generate(10, 7))

    harvests = run_command("replay -", input: generated.stdout).stdout.lines()
    expect harvests.map(line => line.words().count()).chunks(32).map(sizes => sizes.sum())
      == [4 * 32, 8 * 32, 9 * 32]
  })
}

test "generate writes the only page of the smallest memory in each pass" with scenarios {
  with_tool(() => {
    expect run_command("generate --pages 1")
      == CommandResult { stdout: "pages 1\n" + "0\nharvest\n".repeat(32) }
  })
}

test "generate --limit ends each pass with enough harvests to take it all" with scenarios {
  orders = "021 102 120 201 012 201 102 012 120 021 201 102 102 210 102 021 "
    + "120 120 021 201 120 102 012 021 021 201 012 201 120 102 021 120"
  passes = orders.words().map(order => {
    order.chars.map(page => "{page}\n").join("") + "harvest limit 2\n".repeat(2)
  })

  with_tool(() => {
    expect run_command("generate --pages 3 --seed 5 --limit 2")
      == CommandResult { stdout: "pages 3\n" + passes.join("") }
  })
}

test "generate --limit keeps the same writes, and adds no harvest too many" with scenarios {
  limit = each(1, 4, 5, 1 << 32)
  with_tool(() => {
    steps = plain_parser.parse(run_command("generate --pages 10 --limit {limit}").stdout).steps
    passes = sweep.generate(10, 1).passes
    expect steps.map(step => step.writes).filter(writes => not writes.is_empty()) == passes
    expect steps.all(step => step.request == Request.portion(Portion { first: 0, last: 9, limit }))
    expect model.harvests(steps) == passes.flat_map(writes => {
      Set.of(writes).keys().sorted().chunks(limit).map(pages => copy pages)
    })
  })
}

test "generate refuses a bad limit, and names the option" with scenarios {
  limit = each("0", "-1", "4294967297", "x")
  with_tool(() => {
    refused = run_command("generate --limit {limit}")
    expect refused.exit_code == 2 and refused.stdout == "" and refused.stderr.contains("--limit")
  })
}

// Runs the real main on a simulated machine. Each command's tests are in a file of their own:
// bench_command.tests, generate_command.tests and replay_command.tests.
import server/scenarios { CommandResult, run_command }

pub const boot = "pages 10000\n9999\n3\n64\n3\nharvest\nharvest\n3\nharvest\n"

pub fn with_tool(scene: fn()) {
  files = [("boot", boot), ("small", "pages 10\nharvest\n"), ("bad", "pages 10\n10\nharvest\n")]
  scenarios.run(
    main,
    autostart: false,
    settings: ["STET_CORES=3"],
    files: files.map(x => (x.0, x.1.bytes)),
    scene,
  )
}

// The command refuses this trace on its standard input, and prints nothing but the error.
pub fn expect_refused(command: Str, input: Str, error: Str) {
  with_tool(() => {
    expect run_command("{command} -", input)
      == CommandResult { exit_code: 2, stderr: "harvest: -: {error}\n" }
  })
}

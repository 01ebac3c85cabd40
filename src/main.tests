// These tests run the real main on a simulated machine.
import server/scenarios { CommandResult, run_command }

fn with_tool(scene: fn()) { scenarios.run(main, autostart: false, scene) }

fn refusal(message: Str) -> CommandResult {
  CommandResult { exit_code: 2, stderr: "tartan: {message}\n" }
}

test "a sett may be one argument or several" with scenarios {
  with_tool(() => {
    expected = CommandResult { stdout: "K/4 R24 K24 Y/4 repeats every 104 threads\n" }
    expect run_command("K4 R24 K24 Y4") == expected
    expect run_command("'K4 R24 K24 Y4'") == expected
  })
}

test "a mistake in the sett is explained" with scenarios {
  with_tool(() => {
    expect run_command("K4 R0") == refusal("stripe 2 should have from 1 to 100000 threads")
  })
}

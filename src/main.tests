// These tests run the real main on a simulated machine.
import server/scenarios { CommandResult, run_command }

fn with_tool(scene: fn()) { scenarios.run(main, autostart: false, scene) }

test "it prints the whole part of the root" with scenarios {
  with_tool(() => { expect run_command("7") == CommandResult { stdout: "2\n" } })
}

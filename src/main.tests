// These tests run the real main on a simulated machine.
import server/scenarios { CommandResult, becomes_true, run_command, start_command }

fn with_tool(scene: fn()) { scenarios.run(main, autostart: false, scene) }

test "at a terminal, each question appears before its answer is read" with scenarios {
  with_tool(() => {
    tutor = start_command("7", has_terminal: true)
    expect becomes_true(5s, () => tutor.terminal_output().ends_with("Term (the whole part)? "))
    tutor.type_text("2\n")
    expect becomes_true(5s, () => tutor.terminal_output().ends_with("What's left over? "))
    tutor.type_text("Quit\n")
    expect tutor.wait_for_exit(5s) == 0
  })
}

test "piped answers are shown, without their control characters" with scenarios {
  with_tool(() => {
    result = run_command("7", input: concat(["\x1b[2J", [0xff], "\n 2 \r\n"]))
    expect result.exit_code == 0
    expect result.stdout.contains("? \u{fffd}[2J\u{fffd}\nI can't read that.")
    expect result.stdout.contains("?  2 \nRight.")
  })
}

test "what's too large to handle stops the tutor, and it says so" with scenarios {
  with_tool(() => {
    long_period = run_command("999999999999999989")
    expect long_period.exit_code == 1 and long_period.stderr.contains("too large to handle")

    long_answer = run_command("7", input: "9".repeat(5000) + "\n2\n")
    expect long_answer.exit_code == 1 and long_answer.stderr.contains("too large to handle")
    expect not long_answer.stdout.contains("Right")
  })
}

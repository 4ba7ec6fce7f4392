// These tests run the real main on a simulated machine.
import big
import server/scenarios { CommandResult, becomes_true, run_command, start_command }
import ./isqrt { Python }

fn with_tool(scene: fn()) { scenarios.run(main, autostart: false, scene) }

test "at a terminal, each question appears before its answer is read" with scenarios {
  with_tool(() => {
    tutor = start_command("7", has_terminal: true)
    expect becomes_true(5s, () => tutor.terminal_output().ends_with("Term (the whole part)? "))
    tutor.type_text("2\n")
    expect becomes_true(5s, () => tutor.terminal_output().ends_with("What's left over? "))
    tutor.type_text("Quit\n")
    expect tutor.wait_for_exit(5s) == 0
  })
}

test "piped answers are shown, without their control characters" with scenarios {
  with_tool(() => {
    result = run_command("7", input: concat(["\x1b[2J", [0xff], "\n 2 \r\n"]))
    expect result.exit_code == 0
    expect result.stdout.contains("? \u{fffd}[2J\u{fffd}\nI can't read that.")
    expect result.stdout.contains("?  2 \nRight.")
  })
}

test "what's too large to handle stops the tutor, and it says so" with scenarios {
  with_tool(() => {
    expect run_command("1000000000000000000") == CommandResult {
      exit_code: 1,
      stderr: "roots: That number has over 18 digits, which is too large to handle, so I'm stopping.\n",
    }

    expect run_command("1000000000211") == CommandResult {
      exit_code: 1,
      stderr: "roots: That root's period has over 1,000,000 terms, which is too large to handle, so I'm stopping.\n",
    }

    long_period = run_command("999999999999999989")
    expect long_period.exit_code == 1 and long_period.stderr.contains("too large to handle")

    long_answer = run_command("7", input: "9".repeat(5000) + "\n2\n")
    expect long_answer.exit_code == 1 and long_answer.stderr.contains("too large to handle")
    expect not long_answer.stdout.contains("Right")

    after_a_mark = run_command("7", input: "2\n" + "9".repeat(5000) + "\n")
    expect after_a_mark.exit_code == 1 and not after_a_mark.stdout.contains("Grade")
  })
}

test "a student who leaves early sees only the convergents that she reached" with scenarios {
  with_tool(() => {
    expect not run_command("7").stdout.contains("convergent")

    output = run_command("7", input: "2\nr-2\n1\nquit\n").stdout
    expect output.contains("  3/1 ") and not output.contains("  5/2 ")
    expect output.ends_with(
      "Grade: 3 right out of 3 (100%), with 0 slips, 0 answers shown and 0 hints.\n"
    )
  })
}

// √(k² + 1) is [k; 2k, 2k, …], so here each term adds nine digits.
test "convergents that grow too large stop the tutor, after the grade" with scenarios {
  with_tool(() => {
    result = run_command("250000000000000001", input: "show\nshow\n" + "show\nshow\n\n".repeat(120))
    expect result.exit_code == 1 and result.stdout.contains("Grade: ")
    expect result.stderr.contains("over 1,000 digits, which is too large to handle")
  })
}

test "by hand, a convergent that's too large ends the lesson before it's asked for" with scenarios {
  with_tool(() => {
    shown = "show\nshow\n" + "show\nshow\nshow\nshow\n\n".repeat(120)
    result = run_command("--by-hand 250000000000000001", input: shown)
    expect result.exit_code == 1
    expect result.stderr
      == "roots: The next convergent has over 1,000 digits, which is too large to handle, so I'm stopping.\n"

    // Step 110's numerator has 999 digits.
    expect result.stdout.contains(", …]\n\nSquaring the convergents")
    expect result.stdout.count(" 250000000000000001 + 1/")
        + result.stdout.count(" 250000000000000001 - 1")
      == 111
    expect result.stdout.ends_with(
      "By question: flips 0 of 111, terms 0 of 112, leftovers 0 of 112, convergents 0 of 110.\n"
    )
  })
}

test "it asks until it gets a number that has a period" with scenarios {
  with_tool(() => {
    output = run_command("", input: "-7\n16\n17\n").stdout
    expect output.contains("13, 41, 55")
    expect output.contains("Pick a whole number: -7\nI need a whole number")
    expect output.contains("Pick a whole number: 16\n16 is a perfect square")
    expect output.contains("Step 0. Start with √17.")

    expect run_command("9", input: "10\n").stdout.contains("Step 0. Start with √10.")
    expect run_command("", input: each("", "quit\n")).exit_code == 0
  })
}

test "a wrong root from Python stops the tutor before it asks anything" with scenarios {
  Python.isqrt.answer_next(big.Nat.from_u64(3))
  with_tool(() => {
    expect run_command("7", input: "3\n") == CommandResult {
      exit_code: 1,
      stderr: "roots: Python's square root was wrong when I squared it, so I can't go on.\n",
    }
  })
}

test "--by-hand works with or without a number, and --help describes it" with scenarios {
  with_tool(() => {
    (arguments, number) = each(("--by-hand 7", ""), ("7 --by-hand", ""), ("--by-hand", "7\n"))
    expect run_command(arguments, input: "{number}2\nr-2\n").stdout.contains("Flipped? ")
    expect run_command("--help").stdout.contains("--by-hand  also work out each flip")
  })
}

test "the grade has a second line only by hand, and only if there's something to grade"
    with scenarios {
  with_tool(() => {
    expect run_command("--by-hand 7", input: "2\nshow\n").stdout
      .ends_with("hints.\nBy question: terms 1 of 1, leftovers 0 of 1.\n")
    expect run_command("7", input: "2\nshow\n").stdout.ends_with("hints.\n")
    expect run_command("--by-hand 7", input: "hint\n").stdout.ends_with("nothing to grade.\n")
  })
}

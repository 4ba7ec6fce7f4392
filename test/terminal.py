#!/usr/bin/env python3
"""Pastes long answers at a real terminal, which silently drops what doesn't fit in its line."""
import os
import pty
import signal
import subprocess
import sys
import termios

import tutor


def at_terminal(line):
    """Gives this line as the first term of √7, and then quits."""
    keyboard, terminal = pty.openpty()
    modes = termios.tcgetattr(terminal)
    modes[3] &= ~termios.ECHO  # Nothing reads the screen.
    termios.tcsetattr(terminal, termios.TCSANOW, modes)
    with subprocess.Popen(
        tutor.command([7]),
        stdin=terminal, stdout=subprocess.PIPE, stderr=subprocess.STDOUT, encoding="utf-8",
    ) as process, open(keyboard, "w") as keys:
        print(line, "quit", sep="\n", file=keys, flush=True)
        output = process.communicate()[0]
    os.close(terminal)
    return process.returncode, output


def verdict(code, output):
    if code == 0 and "Grade: 1 right out of 1 " in output:
        return "right"
    if code == 1 and "too large to handle" in output:
        return "too large"
    raise AssertionError(f"a correct answer ended with {code}: {output[-100:]}")


def through_pipe(line):
    done = tutor.run([7], [line])
    return done.returncode, done.stdout + done.stderr


# Other systems' terminals stop taking keys when the line is full.
if sys.platform != "linux":
    sys.exit()

signal.alarm(120)
zeros = "0" * 2500
assert verdict(*at_terminal(f"2{zeros}/1{zeros}")) == "too large"

# Each answer is right, and wrong without its end. It's marked whole or not at all, as it is when
# it's piped in, even if she mistypes a key and rubs it out.
for size in [1, 255, 1024, 3999, 4000, *range(4093, 4099), 10_000]:
    answer = "2".zfill(size)
    expected = verdict(*through_pipe(answer))
    assert expected == "right" or size >= 4000, size
    for keys in [answer, answer + "x\x7f"]:
        assert verdict(*at_terminal(keys)) == expected, size

#!/usr/bin/env python3
"""Pastes a long answer at a real terminal, which silently drops what doesn't fit in its line."""
import os
import pty
import signal
import subprocess
import sys
import termios


def at_terminal(line):
    """Gives this line as the first term of √7, and then quits."""
    keyboard, terminal = pty.openpty()
    modes = termios.tcgetattr(terminal)
    modes[3] &= ~termios.ECHO  # Nothing reads the screen.
    termios.tcsetattr(terminal, termios.TCSANOW, modes)
    with subprocess.Popen(
        [os.environ["PROGRAM"], "7"],
        stdin=terminal, stdout=subprocess.PIPE, stderr=subprocess.STDOUT, encoding="utf-8",
    ) as tutor, open(keyboard, "w") as keys:
        print(line, "quit", sep="\n", file=keys, flush=True)
        output = tutor.communicate()[0]
    os.close(terminal)
    return tutor.returncode, output


# Other systems' terminals stop taking keys when the line is full.
if sys.platform != "linux":
    sys.exit()

signal.alarm(120)
zeros = "0" * 2500
code, output = at_terminal(f"2{zeros}/1{zeros}")
assert code == 1 and "too large to handle" in output, output[-100:]

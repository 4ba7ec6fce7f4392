#!/usr/bin/env python3
"""Replays each lesson in transcripts/ through the built program, which has to print just the same.

A transcript starts with its command. The tutor shows piped replies, so each follows its prompt.
"""
import difflib
import os
import pathlib
import re
import subprocess

REPLY = re.compile(
    r"^(?:Pick a whole number:|Flipped\?|Term \(the whole part\)\?|What's left over\?|Convergent\?"
    r"|Has the pattern .* if not:) (.*)$",
    re.M,
)

paths = sorted(pathlib.Path(__file__).with_name("transcripts").glob("*.txt"))
assert paths
for path in paths:
    command, expected = path.read_text(encoding="utf-8").split("\n", 1)
    # A last prompt with no reply is where the input ends.
    typed = "\n".join(REPLY.findall(expected)).rstrip("\n") + "\n"
    done = subprocess.run(
        [os.environ["PROGRAM"], *command.split()[2:]],
        input=typed, capture_output=True, encoding="utf-8", timeout=60,
    )
    changes = difflib.unified_diff(expected.splitlines(True), done.stdout.splitlines(True), path.name)
    assert (done.returncode, done.stdout, done.stderr) == (0, expected, ""), "".join(changes)

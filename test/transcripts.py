#!/usr/bin/env python3
"""Replays the lessons in transcripts/ and README.md. The built program has to print just the same.

A transcript starts with its command. The tutor shows piped replies, so each follows its prompt.

The files in transcripts/ copy the owner's cases in examples.jsonl and ticket.jsonl. Those two are
rewritten or removed between tickets, so no test may read them. Since a case and its copy both have
to match the program word for word, this script fails when a ticket changes a case's output, until
the copy is changed too. A new case has to be copied by hand: write `$ roots` and its `args` on one
line, and then its `output`. A case that ends in an error goes in src/main.tests instead.
"""
import difflib
import pathlib
import re

import tutor


def typed_lines(transcript):
    prompts = [tutor.PICK_PROMPT, *tutor.PROMPTS.values()]
    lines = [
        line.removeprefix(prompt)
        for line in transcript.split("\n") for prompt in prompts if line.startswith(prompt)
    ]
    # A last prompt with no reply is where the input ends.
    return lines if lines[-1] else lines[:-1]


def replay(name, transcript):
    command, expected = transcript.split("\n", 1)
    done = tutor.run(command.split()[2:], typed_lines(expected))
    changes = difflib.unified_diff(expected.splitlines(True), done.stdout.splitlines(True), name)
    assert (done.returncode, done.stdout, done.stderr) == (0, expected, ""), "".join(changes)


folder = pathlib.Path(__file__).parent
paths = sorted(folder.glob("transcripts/*.txt"))
assert paths
for path in paths:
    replay(path.name, path.read_text(encoding="utf-8"))

readme = (folder.parent / "README.md").read_text(encoding="utf-8")
[lesson] = re.findall(r"```console\n(.*?)```", readme, re.S)
replay("README.md", lesson)

"""How the scripts run the built tutor, and the prompts that it asks with."""
import os
import subprocess

PICK_PROMPT = "Pick a whole number: "

# A step's questions, in order.
PROMPTS = {
    "flip": "Flipped? ",
    "term": "Term (the whole part)? ",
    "leftover": "What's left over? ",
    "convergent": "Convergent? ",
    "period": "Has the pattern come around? Type its length, or Enter if not: ",
}


def command(arguments):
    return [os.environ["PROGRAM"], *map(str, arguments)]


def run(arguments, lines):
    """Pipes these lines to the tutor, and returns its exit code and what it printed."""
    typed = "".join(f"{line}\n" for line in lines)
    return subprocess.run(
        command(arguments), input=typed, capture_output=True, encoding="utf-8", timeout=60
    )

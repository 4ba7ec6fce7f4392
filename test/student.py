#!/usr/bin/env python3
"""A student who works whole lessons with the built program, in her own way.

She holds a number as two fractions, a + b√n, and knows nothing of the tutor's recurrence. She
writes each leftover in a different form, and tries every length up to the period.
"""
import itertools
import math
import re
from fractions import Fraction

import tutor
from numbers_with_roots import expand, fold


def forms(a, b, n):
    return [
        f"(sqrt({n}) - {-a / b})/{1 / b}",
        f"{a} + ({b})√{n}",
        f"(√{4 * n} − {-2 * a / b}) ÷ {2 / b}",
        f"({a * a - b * b * n})/({a} - {b}*r)",
        f"sqrt({b * b * n}) + {a}",
    ]


def listed(terms):
    if len(terms) > 60:
        terms = [*terms[:20], f"…{len(terms) - 40} more…", *terms[-20:]]
    return ", ".join(map(str, terms))


def work(n, wrong_lengths):
    steps = expand(n)
    period = len(steps) - 1
    lines = []
    for number, (term, a, b) in enumerate(steps):
        lines += [term, forms(a, b, n)[(n + number) % 5]]
        if 0 < number < period:
            lines.append("")
    wrong = [length for length in range(1, period) if wrong_lengths]
    lines += wrong + [period]

    done = tutor.run([n], lines)
    right = 2 * len(steps) + 1
    assert f"Grade: {right} right out of {right + len(wrong)} " in done.stdout, n
    assert f"Right. The period is {period}:" in done.stdout, n
    first, *cycle = [term for term, _, _ in steps]
    assert f"√{n} = [{first}; ({listed(cycle)})]" in done.stdout, n

    rows = re.findall(r"^  (\d+)/(\d+) +(\d+)\.(\d+)…? +(\d+) ([+-]) ([\d/]+)$", done.stdout, re.M)
    for top, bottom, whole, places, base, sign, gap in rows:
        square = Fraction(int(top), int(bottom)) ** 2
        assert square == int(base) + Fraction(sign + gap) and int(base) == n, n
        assert int(whole + places) == math.floor(square * 10 ** len(places)), n
    terms = [first] + cycle * 8
    for count, (top, bottom, *_) in enumerate(rows[:100], 1):
        assert (int(top), int(bottom)) == fold(terms[:count]).as_integer_ratio(), n
    return done, len(rows), period


def list_early(n):
    """Lists the terms at step 1, and has to hear just what she would for their length."""
    first, *cycle = [term for term, _, _ in expand(n)]
    terms = ",".join(map(str, cycle))
    outputs = set()
    for answer in [len(cycle), f"[{first}; {terms}]", *[terms] * (len(cycle) > 1)]:
        done = tutor.run([n], ["show"] * 4 + [answer])
        assert done.returncode == 0 and "Grade: 1 right out of 5 " in done.stdout, n
        outputs.add(done.stdout.replace(f"if not: {answer}\n", ""))
    assert len(outputs) == 1, n


def work_to_the_limit(n):
    """Works by hand, with no slips and no period, until a convergent has over 1,000 digits."""
    first, *cycle = expand(n)
    terms, lines = [first[0]], [first[0], forms(*first[1:], n)[0]]
    for term, a, b in itertools.cycle(cycle):
        terms.append(term)
        lines += [f"{a + term} + ({b})r", term, forms(a, b, n)[len(terms) % 5]]
        top, bottom = fold(terms).as_integer_ratio()
        if len(str(top)) > 1000:
            break
        lines += [f"{7 * top}/{7 * bottom}", ""]

    done = tutor.run(["--by-hand", n], [*lines, f"{top}/{bottom}"])
    steps = len(terms) - 1
    assert done.returncode == 1 and "over 1,000 digits" in done.stderr, n
    assert done.stdout.count("Convergent? ") == steps - 1, n
    assert len(re.findall(r"^  \d+/\d+ ", done.stdout, re.M)) == steps, n
    assert done.stdout.endswith(
        f"By question: flips {steps} of {steps}, terms {steps + 1} of {steps + 1}, "
        f"leftovers {steps + 1} of {steps + 1}, convergents {steps - 1} of {steps - 1}.\n"
    ), n


for n in [*range(2, 140), 991, 999_999_999_999_999_999, 999_999_998_000_000_002]:
    if math.isqrt(n) ** 2 != n:
        done, rows, period = work(n, wrong_lengths=True)
        assert done.returncode == 0 and rows == max(period + 1, 8), n

# This period has 12,352 terms, and the convergents outgrow their limit long before its end.
done, rows, period = work(1_000_000_007, wrong_lengths=False)
assert done.returncode == 1 and "too large to handle" in done.stderr and 1000 < rows < period

for n in [2, 1_000_000_007, 999_999_999_999_999_999]:
    work_to_the_limit(n)

# The last of these has a list that nearly fills a line.
for n in [2, 7, 991, 999_999_999_999_999_999, 1_004_494]:
    list_early(n)

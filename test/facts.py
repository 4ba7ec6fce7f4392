#!/usr/bin/env python3
"""Checks that what the built tutor says is true.

A careless student asks for every hint and makes every slip at each step. Each line of each reply
has to be one of the sentences below, and has to hold by this script's own arithmetic.
"""
import collections
import functools
import math
import re
from dataclasses import dataclass, replace
from fractions import Fraction

import tutor
from numbers_with_roots import Number, expand, fold, read
from tutor import PROMPTS


@dataclass(frozen=True)
class Situation:
    """A lesson on √n, its open question, and the line that the student types there."""

    n: int
    period: int
    terms: list[int]
    leftovers: list[Number]
    step: int
    question: str
    line: str = ""
    answer: Number | None = None  # The line's value, unless it's a command or a list.
    listed: list | None = None  # A list's terms from step 0, with None if she leaves that one out.
    is_uncounted_form: bool = False  # It's written in a way that can't earn a mark.

    @property
    def root(self):
        return Number(0, 1, self.n)

    @property
    def term(self):
        return self.terms[self.step]

    @property
    def left(self):
        return self.leftovers[self.step]

    @functools.cached_property
    def x(self):
        """The number that this step works on."""
        return self.left + self.term

    @property
    def length(self):
        """The length that she gives the period, as a number or by listing that many terms."""
        return Number(len(self.listed) - 1, 0, self.n) if self.listed else self.answer


def is_period(s, length):
    cycle = s.terms[1 : s.period + 1]
    return all(term == cycle[(at + length) % s.period] for at, term in enumerate(cycle))


def has_come_around(s):
    return len(set(s.leftovers[: s.step + 1])) <= s.step


def bound(s, whole):
    """Returns what √n would have to be for the step's number to be this whole number."""
    return (whole - s.x.a) / s.x.b


def is_heading(s, step, equation):
    sides = [read(side, s.n) for side in equation.split(" = ")]
    return step == s.step + 1 and all(side == 1 / s.left for side in sides)


def is_heading_by_hand(s, step, left):
    return step == s.step + 1 and left == s.left


def flip_slips(s):
    """Returns the value of each named slip, in the order that they're tried."""
    last = s.leftovers[s.step - 1]
    conjugate = s.root - last.a / last.b
    denominator = conjugate / s.x
    return {
        "leftover": last,
        "sign": last / last.b / denominator,
        "top": 1 / (last / last.b),
        "negative": -1 / last,
        "brackets": s.root + s.x.a,
    }


def convergent(s, steps_back=0):
    return fold(s.terms[: s.step + 1 - steps_back])


def convergent_slips(s):
    slips = {"upside down": 1 / convergent(s), "last": convergent(s, 1)}
    if s.step >= 2:
        (a, b), (c, d) = (convergent(s, back).as_integer_ratio() for back in [1, 2])
        slips["added"] = Fraction(a + c, b + d)
    return slips


def first_slip(s):
    """Names the first slip that fits a wrong flip or convergent."""
    right, slips = (s.x, flip_slips(s)) if s.question == "flip" else (convergent(s), convergent_slips(s))
    assert s.answer != right and (s.answer.b != 0 if s.question == "flip" else "." not in s.line)
    return next((name for name, value in slips.items() if s.answer == value), "other")


def has_mixed_number(s):
    return re.search(r"\d\(\d+/\d+\)", s.line)


def lists(s, terms, last):
    return terms == ", ".join(map(str, s.terms[1 : last + 1]))


def first_difference(s):
    """Returns the first of her steps that her list gets wrong, with its term and what she wrote."""
    pairs = enumerate(zip(s.terms[: s.step + 1], s.listed))
    return next(((step, term, k) for step, (term, k) in pairs if k not in [term, None]), None)


def check_wrong_list(s, reply):
    """Only her own steps may decide which reply a wrong list gets."""
    if first_difference(s):
        assert "but you wrote" in reply, (s.n, s.line)
    else:
        assert ("That fits the steps" in reply) == (s.length > s.step), (s.n, s.line)
    assert not re.match(r"Right\.|.*\(Not counted\.\)", reply), (s.n, s.line)
    assert all(int(step) <= s.step for step in re.findall(r"[Ss]tep (\d+)", reply)), (s.n, s.line)


# In a sentence, # is an integer, @ is a number that may have a root in it, and * is any text. Its
# test is given the situation s, and then each of those.
SENTENCES = {
    "flip": {
        "Right. *": lambda s, equation: not s.is_uncounted_form and all(
            read(side, s.n) == 1 / s.leftovers[s.step - 1] == s.answer for side in equation.split(" = ")
        ),
        "That's equal, but a root is still in a denominator. (Not counted.)": lambda s:
            s.answer == s.x and s.is_uncounted_form,
        "No decimal or plain fraction is exact here. Keep @ in your answer. (Not counted.)":
            lambda s, root: root == s.root and s.answer.b == 0,
        "That isn't exactly right. Write it without decimals. (Not counted.)": lambda s:
            "." in s.line and s.answer != s.x and s.answer.b != 0,
        "That could be a product or a mixed number. Write one fraction. (Not counted.)": has_mixed_number,
        "That's what was left over. Work out 1 over it.": lambda s: first_slip(s) == "leftover",
        "Check the sign: the conjugate of @ is @.": lambda s, top, conjugate:
            first_slip(s) == "sign" and top + conjugate == 2 * s.root and conjugate == s.x / s.x.b,
        "You lost the # on top of @.": lambda s, top, x:
            first_slip(s) == "top" and x == s.x == top * s.answer,
        "That's negative. The denominator is # - #², and not the reverse.": lambda s, n, k:
            first_slip(s) == "negative" and s.answer < 0 and n == s.n and k == s.x.a / s.x.b,
        "Put the numerator in brackets, or only its last part gets divided.": lambda s:
            first_slip(s) == "brackets",
        "I read @, which isn't 1 over @.": lambda s, typed, last:
            first_slip(s) == "other" and typed == s.answer and last == 1 / s.x,
        "Turn it upside down, and multiply top and bottom by the new bottom's conjugate.":
            lambda s: s.line == "hint",
        "@ is @/(# - #²). Tidy that up.": lambda s, x, top, n, k: x == s.x == top / (n - k * k),
    },
    "convergent": {
        "Right. The convergent is #/#, and #² - # × #² = #.": lambda s, top, bottom, p, n, q, gap:
            (top, bottom) == (p, q) == convergent(s).as_integer_ratio() and n == s.n
            and gap == p * p - n * q * q and s.answer == convergent(s) and not s.is_uncounted_form,
        "That's equal. Now write it as one fraction. (Not counted.)": lambda s:
            s.answer == convergent(s) and s.is_uncounted_form and "." not in s.line,
        "Decimals aren't marked here. Write one fraction. (Not counted.)": lambda s: "." in s.line,
        "That could be a product or a mixed number. Write one fraction. (Not counted.)": has_mixed_number,
        "That's upside down.": lambda s: first_slip(s) == "upside down",
        "That's the last step's convergent. Use the term # too.": lambda s, term:
            first_slip(s) == "last" and term == s.term,
        "Multiply the last convergent's top and bottom by the term # before you add.":
            lambda s, term: first_slip(s) == "added" and term == s.term,
        "I read @, which isn't what the terms so far come to.": lambda s, typed:
            first_slip(s) == "other" and typed == s.answer,
        "Add 1 over this term to step 0's term, and make one fraction.": lambda s:
            s.terms[0] + Fraction(1, s.term) == convergent(s),
        "Multiply the last convergent's top by the term, and add the top before it. Do the bottoms alike.":
            lambda s: s.step >= 2,
        "Work out (# × # + #)/#.": lambda s, a, b, c, d: Fraction(a * b + c, d) == convergent(s),
        "Work out (# × # + #)/(# × # + #).": lambda s, a, b, c, d, e, f:
            Fraction(a * b + c, d * e + f) == convergent(s) and a == d == s.term,
    },
    "term": {
        "Right. @ is between # and #, so the term is #.": lambda s, x, low, high, term:
            x == s.x and low < x < high == low + 1 and term == low == s.answer,
        "A term is a whole number: @ rounded down.": lambda s, x:
            x == s.x and not s.answer.is_whole(),
        "Too large. @ is below #, as #² is #.": lambda s, x, k, b, square:
            x == s.x == s.root < k == s.answer == b and square == b * b,
        "Too large. @ is below #, as @ < # (#² is #).": lambda s, x, k, root, b, c, square:
            x == s.x < k == s.answer and s.root == root < b == c == bound(s, k) and square == b * b,
        "Too small. @ is above #, as #² is only #.": lambda s, x, k, b, square:
            x == s.x == s.root > k == s.answer + 1 == b and square == b * b,
        "Too small. @ is above #, as @ > # (#² is only #).": lambda s, x, k, root, b, c, square:
            x == s.x > k == s.answer + 1 and s.root == root > b == c == bound(s, k) > 0
            and square == b * b,
        "Too small. @ is above #, as @ is positive.": lambda s, x, k, root:
            x == s.x > k == s.answer + 1 and root == s.root and bound(s, k) <= 0,
        "Find the largest whole number whose square is at most #.": lambda s, n:
            math.isqrt(n) == s.term and n == s.n,
        "Put # in place of @, and round the result down.": lambda s, k, root:
            root == s.root and math.floor(s.x.a + s.x.b * k) == s.term,
        "#² is #, and #² is #.": lambda s, low, below, high, above:
            below == low * low < s.n < high * high == above and low == s.term == high - 1,
        "@ is between @ and @.": lambda s, x, low, high:
            x == s.x and s.term <= low < x < high <= s.term + 1,
    },
    "leftover": {
        "Right. @ is left over.": lambda s, left: left == s.left == s.answer,
        "Step #. Flip what was left: *": is_heading,
        "Step #. Flip @, and clear the root from the denominator.": is_heading_by_hand,
        "So far @ = [#; *, …]": lambda s, root, first, terms:
            root == s.root and first == s.terms[0] and lists(s, terms, s.step),
        "That's the number you started with. Take the term # away.": lambda s, term:
            s.answer == s.x and term == s.term,
        "You added the term #. Take it away instead.": lambda s, term:
            s.answer == s.x + term and term == s.term,
        "You took # from the numerator, but # is #/#.": lambda s, term, again, top, bottom:
            s.answer == s.x - s.x.b * term and term == again == s.term == Fraction(top, bottom)
            and bottom == 1 / s.x.b,
        "That's negative. Take the term from the number, and not the reverse.": lambda s:
            s.answer == s.term - s.x < 0,
        "Check the sign of # - # in the numerator.": lambda s, a, b:
            s.left == (s.root + (a - b)) * s.x.b and s.answer == (s.root - (a - b)) * s.x.b
            and a == s.x.a / s.x.b,
        "Put the numerator in brackets, or only its last part gets divided.": lambda s:
            s.answer == s.root + s.left.a,
        "The @ has gone missing. Taking a whole number away can't remove it.": lambda s, root:
            root == s.root and s.answer.b == 0,
        "I read @. Check the denominator: taking a whole number away doesn't change it.":
            lambda s, typed: typed == s.answer and typed / typed.b == s.left / s.left.b
            and typed.b.numerator == 1 and typed.b != s.left.b,
        "I read @. The @ part is right, so check the number beside it.": lambda s, typed, root:
            typed == s.answer and root == s.root and typed.b == s.left.b and typed.a != s.left.a,
        "I read @, which isn't @ - #.": lambda s, typed, x, term:
            typed == s.answer != x - term and x == s.x and term == s.term,
        "No decimal or plain fraction is exact here. Keep @ in your answer. (Not counted.)":
            lambda s, root: root == s.root and s.answer.b == 0,
        "That isn't exactly right. Write it without decimals. (Not counted.)": lambda s:
            "." in s.line and s.answer != s.left and s.answer.b != 0,
        "That could be a product or a mixed number. Write one fraction. (Not counted.)": has_mixed_number,
        "That's the leftover flipped. First give me @ - # itself. (Not counted.)":
            lambda s, x, term: s.answer == 1 / s.left and x == s.x and term == s.term,
        "Take the term away, and leave @ as it is.": lambda s, root: root == s.root and s.x.b == 1,
        "Write the term as a fraction over #, and take it away.": lambda s, bottom:
            bottom == 1 / s.x.b,
        "Write down @.": lambda s, left: left == s.left,
        "Tidy up @.": lambda s, left: left == s.left,
    },
    "period": {
        "Right. The period is #: step # leaves @, just as step 0 did.": lambda s, k, step, left:
            k == step == s.period == s.length and left == s.leftovers[step] == s.leftovers[0],
        "@ = [#; (*)], where the part in round brackets repeats forever.":
            lambda s, root, first, terms:
            root == s.root and first == s.terms[0] and lists(s, terms, s.period),
        "The terms do repeat every #, but they repeat sooner than that too.": lambda s, k:
            k == s.length and is_period(s, k) and k > s.period,
        "No. Step # gave the term #, but step # gave #.": lambda s, i, term, j, later:
            1 <= i < j <= s.step and j - i == s.length
            and s.terms[i] == term != later == s.terms[j],
        "No. Terms can mislead, so compare leftovers: step 0 left @, but step # left @.":
            lambda s, first, k, later: s.length == k <= s.step and not is_period(s, k)
            and s.leftovers[0] == first != later == s.leftovers[k],
        "No, that isn't the period. It's also more steps than you've done since step 0.": lambda s:
            s.length > s.step and not is_period(s, int(s.length.a)),
        "No. Step # gave the term #, but you wrote #.": lambda s, *said: said == first_difference(s),
        "No. That fits the steps you've done, but it isn't exactly one round of the part that repeats.":
            lambda s: not first_difference(s) and s.listed[1:] != s.terms[1 : s.period + 1],
        "Type how many terms repeat, or list them with commas, or Enter to go on. (Not counted.)":
            lambda s: not (s.length.is_whole() and s.length > 0),
        "That could be a length or a term. Type a length without brackets. (Not counted.)": lambda s:
            re.fullmatch(r"\(\d+\)|\[\d+]", s.line),
        "If a comma marks thousands, leave it out. If not, put a space after it. (Not counted.)":
            lambda s: re.search(r"\d,\d{3}(?!\d)", s.line),
        "If you mean that the term # repeats, tell me how many terms that is. (Not counted.)":
            lambda s, term: term == s.length and set(s.terms[1:]) == {term},
        "Compare leftovers, not terms. Once a leftover comes back, all that follows repeats.":
            lambda s: s.line == "hint",
        "No leftover has come back yet, so keep going.": lambda s: not has_come_around(s),
        "Step # left what step 0 did. Count the terms from step 1 to step #.": lambda s, step, last:
            step == last == s.period <= s.step and s.leftovers[step] == s.leftovers[0],
        "On we go, but look back: one of your leftovers has already come up again.":
            has_come_around,
        "Step #. Flip what was left: *": is_heading,
        "Step #. Flip @, and clear the root from the denominator.": is_heading_by_hand,
    },
}

BLANKS = {"#": r"(-?\d+)", "@": r"([-+√/() \d]+)", "*": "(.+)"}
unheard = {(question, sentence) for question in SENTENCES for sentence in SENTENCES[question]}


@functools.cache
def pattern(sentence):
    return re.compile("".join(BLANKS.get(c) or re.escape(c) for c in sentence))


def check(s, line):
    for sentence, holds in SENTENCES[s.question].items():
        if match := pattern(sentence).fullmatch(line):
            readers = {"#": int, "@": lambda text: read(text, s.n), "*": str}
            blanks = [c for c in sentence if c in BLANKS]
            values = [readers[blank](text) for blank, text in zip(blanks, match.groups())]
            assert holds(s, *values), f"√{s.n}, step {s.step}, after {s.answer}: {line}"
            unheard.discard((s.question, sentence))
            return
    raise AssertionError(f"nothing checks this sentence: {line}")


def right_answer(s):
    answers = dict(flip=s.x, term=s.term, leftover=s.left, convergent=convergent(s), period=s.period)
    return answers[s.question]


def wrong_answers(s):
    """Returns what the student tries before she gets it right. A few may be right by chance."""
    if s.question == "flip":
        return [*flip_slips(s).values(), 0, s.term, s.x.a, s.x + 1, 2 * s.x, s.x - 2 * s.root * s.x.b]
    if s.question == "convergent":
        right = convergent(s)
        return [*convergent_slips(s).values(), 0, -right, s.root + right, right + Fraction(1, 10**60)]
    if s.question == "term":
        return [-3, 0, s.term - 1, s.term + 1, s.term + 2, 10**30, s.x, s.term + Fraction(1, 2)]
    if s.question == "period":
        return [0, -1, s.root, s.term, *range(1, s.step + 3), 2 * s.period, 3 * s.period]
    x, left, term = s.x, s.left, s.term
    return [
        x, x + term, x - x.b * term, term - x, left - 2 * left.a, s.root + left.a, 1 / left,
        0, Fraction(2, 3), left / 2, left / left.b, 2 * left, -left / 2, left + 1, left + x.b / 2,
    ]


def wrong_lists(s):
    """Returns lists that begin with step 0's term, or with None if she leaves that out."""
    first, *cycle = s.terms[: s.period + 1]
    runs = [(cycle * 4)[:length] for length in range(1, 2 * s.period + 3)]
    runs += [[*cycle[:at], cycle[at] + 1, *cycle[at + 1 :]] for at in range(s.period)]
    runs += [cycle[::-1], cycle[1:] + cycle[:1], [first, *cycle], [*cycle, 0], [10**30, *cycle]]
    wrong = [run for run in runs if run != cycle]
    return [
        *([first, *run] for run in wrong),
        *([None, *run] for run in wrong if len(run) > 1),
        [first + 1, *cycle],
        [0, 0],
    ]


def list_text(first, *run):
    terms = ", ".join(map(str, run))
    return terms if first is None else f"[{first}; ({terms})]"


def unfinished_forms(question, answer):
    """Returns ways to write this value that leave some working to do."""
    if question == "flip":
        return [f"({answer})/√1", f"7({answer})r ÷ (7r)"]
    if question == "convergent":
        return [f"{answer - 1} + 1", with_decimal_point(answer)]
    return []


def ambiguous_forms(question, answer):
    """Returns mixed numbers, bracketed lengths and thousands commas, made from this value."""
    forms = []
    if question in ["flip", "leftover", "convergent"]:
        forms += [f"{answer - 1} + 2(1/2)", f"{answer + Fraction(3, 2)} - 1(1/2)"]
    if question == "convergent" and answer.b == 0 and answer.a >= 0:
        top, bottom = answer.a.as_integer_ratio()
        forms += [f"{top // bottom}({top % bottom}/{bottom})", f"1({top}/{bottom})"]
    if question == "period" and answer.is_whole() and answer >= 0:
        forms += [f"({answer})", f"[{answer}]", f"{answer + 1},000"]
    return forms


def with_decimal_point(answer):
    return f"1.0*({answer})"


def questions(step, by_hand):
    if step == 0:
        return ["term", "leftover"]
    return list(PROMPTS) if by_hand else ["term", "leftover", "period"]


def tries(s, gets_it_right):
    """Yields the situation for each line that she types at one question."""
    right = s.root.lift(right_answer(s))
    wrong = [s.root.lift(each) for each in wrong_answers(s) if each != right]

    yield from [replace(s, line="hint")] * 2
    if s.question == "period":
        for listed in wrong_lists(s):
            yield replace(s, line=list_text(*listed), listed=listed)
    for answer in [*wrong, right]:
        for line in unfinished_forms(s.question, answer) + ambiguous_forms(s.question, answer):
            yield replace(s, line=line, answer=answer, is_uncounted_form=True)
    if s.question in ["flip", "leftover"]:
        for answer in wrong:
            yield replace(s, line=with_decimal_point(answer), answer=answer)
    for answer in wrong:
        yield replace(s, line=str(answer), answer=answer)
    yield replace(s, line=str(right), answer=right) if gets_it_right else replace(s, line="")


def plan(n, by_hand):
    """Yields the situation for each line that she types in a lesson."""
    steps = expand(n)
    period = len(steps) - 1
    steps += steps[1:] * 2
    terms = [term for term, _, _ in steps]
    leftovers = [Number(a, b, n) for _, a, b in steps]

    last = period + 2  # She goes on past the period, to hear what the tutor says about that.
    for step in range(last + 1):
        for question in questions(step, by_hand):
            s = Situation(n, period, terms, leftovers, step, question)
            yield from tries(s, gets_it_right=question != "period" or step == last)


def work(n, by_hand):
    turns = list(plan(n, by_hand))
    done = tutor.run(["--by-hand", n] if by_hand else [n], [s.line for s in turns])
    lesson, summary = done.stdout.split("\nSquaring the convergents")
    parts = re.split("(" + "|".join(map(re.escape, PROMPTS.values())) + ")", lesson)
    assert done.returncode == 0 and parts[1::2] == [PROMPTS[s.question] for s in turns], n

    marks, slips_by_question = collections.Counter(), collections.Counter()
    for s, part in zip(turns, parts[2::2]):
        echo, *reply = part.split("\n")
        assert echo == s.line and any(reply), n
        for sentence in filter(None, reply):
            check(s, sentence)
        if s.listed:
            check_wrong_list(s, reply[0])
        if "." in s.line:
            assert reply[0].endswith("(Not counted.)"), (n, s.line)
        if s.line == "":
            assert ("look back" in part) == has_come_around(s), n
        marks[s.question] += reply[0].startswith("Right.")
        if s.line not in ["hint", ""] and not re.match(r"Right\.|.*\(Not counted\.\)", reply[0]):
            slips_by_question[s.question] += 1

    right, slips = marks.total(), slips_by_question.total()
    by_question = ", ".join(
        f"{kind}{'s' * (kind != 'period')} {marks[kind]} of {marks[kind] + slips_by_question[kind]}"
        for kind in PROMPTS
    )
    hints = sum(s.line == "hint" for s in turns)
    assert summary.endswith(
        f"Grade: {right} right out of {right + slips} ({100 * right // (right + slips)}%), "
        f"with {slips:,} slips, 0 answers shown and {hints} hints.\n"
        + (f"By question: {by_question}.\n" if by_hand else "")
    ), n
    if pell := re.search(r"(\d+)² - (\d+) × (\d+)² = 1,", summary):
        assert int(pell[1]) ** 2 - n * int(pell[3]) ** 2 == 1 and int(pell[2]) == n, n


for n in [*range(2, 62), 94, 999_999_999_999_999_999, 999_999_998_000_000_002]:
    if math.isqrt(n) ** 2 != n:
        work(n, by_hand=False)
        work(n, by_hand=True)

assert not unheard, unheard

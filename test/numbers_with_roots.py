"""The scripts' own arithmetic on a + b√n, where a and b are fractions."""
import functools
import math
import re
from fractions import Fraction


def whole_part(a, b, n):
    scale = a.denominator * b.denominator
    return (int(a * scale) + math.isqrt(int(b * scale) ** 2 * n)) // scale


def expand(n):
    """Returns each step's term and leftover, until a leftover comes back."""
    a, b, steps, seen = Fraction(0), Fraction(1), [], set()
    while True:
        term = whole_part(a, b, n)
        a -= term
        steps.append((term, a, b))
        if (a, b) in seen:
            return steps
        seen.add((a, b))
        norm = a * a - b * b * n
        a, b = a / norm, -b / norm


def fold(terms):
    """Works out a continued fraction from its last term back, and not by the tutor's recurrence."""
    top, bottom = terms[-1], 1
    for term in reversed(terms[:-1]):
        top, bottom = term * top + bottom, top
    return Fraction(top, bottom)


@functools.total_ordering
class Number:
    def __init__(self, a, b, n):
        self.a, self.b, self.n = Fraction(a), Fraction(b), n

    def lift(self, other):
        return other if isinstance(other, Number) else Number(other, 0, self.n)

    def is_whole(self):
        return self.b == 0 and self.a.denominator == 1

    def flipped(self):
        norm = self.a * self.a - self.b * self.b * self.n
        return Number(self.a / norm, -self.b / norm, self.n)

    def __add__(self, other):
        other = self.lift(other)
        return Number(self.a + other.a, self.b + other.b, self.n)

    def __mul__(self, other):
        other = self.lift(other)
        a = self.a * other.a + self.b * other.b * self.n
        return Number(a, self.a * other.b + self.b * other.a, self.n)

    __rmul__ = __mul__

    def __neg__(self):
        return self * -1

    def __sub__(self, other):
        return self + -other

    def __rsub__(self, other):
        return -self + other

    def __truediv__(self, other):
        return self * self.lift(other).flipped()

    def __rtruediv__(self, other):
        return self.flipped() * other

    def __eq__(self, other):
        other = self.lift(other)
        return (self.a, self.b) == (other.a, other.b)

    def __hash__(self):
        return hash((self.a, self.b))

    # Squaring a number and keeping its sign keeps the order.
    def __lt__(self, other):
        gap = self - other
        return gap.a * abs(gap.a) + gap.b * abs(gap.b) * self.n < 0

    def __str__(self):
        return f"{self.a} + ({self.b})r" if self.b else f"{self.a}"


def read(text, n):
    """Returns the value of what the tutor printed, such as 3(√7 + 1)/6, by Python's own rules."""
    assert re.fullmatch(r"[-+√/() \d]+", text), text
    source = re.sub(r"(?<=\d)(?=[√(])", "*", text)
    source = re.sub(f"√{n}(?!\\d)", "root", source)
    source = re.sub(r"\d+", r"whole(\g<0>)", source)
    return eval(source, {"root": Number(0, 1, n), "whole": lambda k: Number(k, 0, n)})

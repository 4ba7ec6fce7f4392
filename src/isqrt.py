"""The Python side of isqrt.stet, which confirms each answer."""
import math


def isqrt(n: int) -> int:
    return math.isqrt(n)

# Square Roots That Repeat

A terminal tutor for the continued fraction of a square root. You pick a whole number, and type each
term and what's left over. It points out your slips, asks you to spot the period, and ends by
squaring the convergents and giving you a grade.

## Running it
Building needs Stet, Python 3.11 or later, and a C compiler. Keep out/roots.foreign beside the program.

    stet release -o out/roots
    out/roots       # suggests numbers for practice
    out/roots 3     # starts on √3

Part of a lesson:

    Step 1. Flip what was left: 1/(√3 - 1) = (√3 + 1)/2
    Term (the whole part)? 1
    Right. (√3 + 1)/2 is between 1 and 2, so the term is 1.
    What's left over? r - 1/2
    Put the numerator in brackets, or only its last part gets divided.
    What's left over? (r - 1)/2
    Right. (√3 - 1)/2 is left over.
    So far √3 = [1; 1, …]
    Has the pattern come around? Type its length, or Enter if not:

Write an answer in any equal form, with `+ - * /`, brackets, and `sqrt(3)`, `√3` or just `r` for
your root. So `(r - 1)/2`, `(√12 - 2)/4` and `1/(sqrt(3) + 1)` are all right above. You can also
type `hint` (twice for more), `show`, `help` or `quit`.

It says that things are too large to handle, and stops with exit code 1, at a number of over 18
digits, a period of over 1,000,000 terms, a convergent whose numerator has over 1,000 digits, or a
line of over 4,096 bytes.

## What's proved
- Each term that it expects is the true whole part, and each step's number is exactly 1 over the
  last leftover.
- The terms repeat forever with the period that it accepts. No other length works, even from a later
  start, apart from that period's multiples.
- Once an answer has been read, it earns a mark if and only if its value is the true term, leftover
  or period, and such an answer never counts as a slip. No other length ends the lesson.
- Each convergent that it works out is the true one, and so is the gap between its square and your
  number.

## What's checked at run time
Python's `math.isqrt` supplies each integer square root. On every call the tutor squares it and the
next integer, and stops if it's wrong. Arithmetic that overflowed would stop the program too, and
never give a wrong answer.

## What's only tested
Reading what you type and working out its value, which slip it names, the hints, the grade's
arithmetic, all that's printed, and that each square is closer than the last. The tests compare the
terms and periods for every number up to 1,000 with Euclid's algorithm, and test/student.py works
whole lessons through the built program with arithmetic of its own.

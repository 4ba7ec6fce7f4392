# Square Roots That Repeat

A terminal tutor for the continued fraction of a square root. You pick a whole number, and type each
term and what's left over. It points out your slips, asks you to spot the period, and ends by
squaring the convergents and giving you a grade.

## Running it
Building needs Stet, Python 3.11 or later, and a C compiler. Keep out/roots.foreign beside the program.

    stet release -o out/roots
    out/roots              # suggests numbers for practice
    out/roots 3            # starts on √3
    out/roots --by-hand 7  # leaves all the working to you

Part of a lesson:

    Step 1. Flip what was left: 1/(√3 - 1) = (√3 + 1)/2
    Term (the whole part)? 1
    Right. (√3 + 1)/2 is between 1 and 2, so the term is 1.
    What's left over? r - 1/2
    Put the numerator in brackets, or only its last part gets divided.
    What's left over? (r - 1)/2
    Right. (√3 - 1)/2 is left over.
    So far √3 = [1; 1, …]
    Has the pattern come around? Type its length, or Enter if not:

Write an answer in any equal form, with `+ - * /`, round brackets, and `sqrt(3)`, `√3` or just `r`
for your root. So `(r - 1)/2`, `(√12 - 2)/4` and `1/(sqrt(3) + 1)` are all right above. You can
also type `hint` (twice for more), `show`, `help` or `quit`.

Give the period as its length, or as the terms that repeat, in order from step 1. For √7, `4`,
`1,1,1,4`, `(1, 1, 1, 4)`, `[2; 1, 1, 1, 4]` and `[2; (1, 1, 1, 4)]` all earn the same mark, at any
step from step 1 on. If just one term repeats, use the last two forms, as in `[2; 4]` for √5. A
wrong list is a slip, except as below, and if it differs from a step that you've done, the tutor
names the first. A list that trails off in dots isn't counted. If the terms won't fit on a line,
give their length.

The answers below may be rounded, or could mean two things. They neither earn nor cost a mark, and
the question stays open.

| What isn't counted | Such as | Type instead |
|-|-|-|
| one whole number in brackets as the period, whatever its value | `(2)`, `[2]` | `2` for a length, or `[2; (2)]` for a term |
| a flip or leftover with a decimal point, unless it's exact | `0.00`, `r/3 - 0.333` | the root and fractions, as in `r/3 - 1/3` |
| a flip, leftover or convergent with a whole number and then a bracketed fraction anywhere in it, whatever its value | `4(4/11)`, `r/2 - 1(1/2)` | one fraction, as in `48/11` or `r/2 - 3/2`, or a `*` for a product |
| a wrong list with a comma that has a digit just before it and exactly three just after it, or a length with such a comma | `[500; 1,000]`, `12,352` | `[500; 1000]` or `12352`, or a space after each comma between terms |

It says that things are too large to handle, and stops with exit code 1, at a number of over 18
digits, a period of over 1,000,000 terms, a convergent whose numerator has over 1,000 digits, or a
line of over 4,000 bytes, counting its newline.

### Working by hand
With `--by-hand`, with or without a number, each step after step 0 asks for the flip, the term, the
leftover, the convergent and the period.

    Step 2. Flip (√7 - 1)/3, and clear the root from the denominator.
    Flipped? 3/(r-1)
    That's equal, but a root is still in a denominator. (Not counted.)
    Flipped? 3(r+1)/6
    Right. 3/(√7 - 1) = 3(√7 + 1)/6 = (√7 + 1)/2
    …
    So far √7 = [2; 1, 1, …]
    Convergent? 5/2
    Right. The convergent is 5/2, and 5² - 7 × 2² = -3.

The flip is 1 over the last leftover, with no root in any divisor. The convergent is what the terms
so far come to, as a whole number or one over another. Neither has to be reduced. An answer that's
equal but unfinished, such as `2 + 1/2`, neither earns nor costs a mark. The grade gets a second
line, to show what needs practice:

    By question: flips 2 of 9, terms 3 of 3, leftovers 3 of 3, convergents 1 of 1.

## What's proved
These rules start from your answer as the tutor read it, and end at what it decides. Reading what
you type, and putting each decision into words, are only tested.

- **The expansion.** Each term that it expects is the true whole part, and each step's number is
  exactly 1 over the last leftover.
- **The period.** The terms repeat forever with the period that it accepts, and with its multiples.
  No other length works, even from a later start. The period is also where a leftover first comes
  back.
- **A list of terms** is right just when it's one round of the true terms from step 1, with the true
  term before any semicolon. Any other list is a slip just when none of its commas may mark
  thousands. If that list differs from steps that you've done, the tutor picks the first of them.
- **A wrong list gives away no term that you haven't reached.** Part of this is proved: if a wrong
  list runs past your steps, what it guesses there doesn't change which slip the tutor picks, and
  the reply looks up no later step. That its words give nothing else away is only tested.
- **Arithmetic on your answer.** Each sum, product, negation, reciprocal and square root is exact,
  and so is the value of a number's digits. Only 0 has no reciprocal, and no root is refused if it's
  rational or a rational multiple of yours. Placing a decimal point is only tested.
- **Marks.** An answer earns one mark just when it's the true flip, term, leftover, convergent or
  period, and a flip or a convergent is finished. The period earns that mark as a length or a list.
  But two forms never earn or cost a mark: one whole number in brackets as the period, and a flip,
  leftover or convergent that may have a mixed number in it. Noticing those forms, a decimal point
  or a thousands comma is only tested.
- **What costs a mark.** An answer with the true value is never a slip, finished or not. Nor is a
  command, a line that can't be read, or a flip or leftover with a decimal point. Any other answer
  is a slip, except for those two forms and lists with thousands commas. These may go uncounted too:
  - for a flip, a rational number
  - for a leftover, a fraction, or the leftover flipped
  - for a convergent, a decimal
  - for the period, a number that can't be a length, or the one repeating term of a root such as √5.
- **The score.** Each mark, slip, `hint` and `show` is counted once, under the kind of question that
  was open. The grade's totals add up those counts.
- **The order.** The questions come in order from step 0, and each but the period is answered or
  shown before the next. Only the true period, or `show` in its place, completes the lesson. Flips
  and convergents are asked for only in a lesson by hand.
- **Explaining a slip.** The slip that it picks is true of your answer: a term is too large or too
  small, a flip, leftover or convergent is what that mistake gives, or the terms do or don't repeat
  at your length. When it compares a square with your number, the square and the comparison are
  right. When it names two steps to refute a period, you've done both, and they differ.
- **The convergents.** Each one is what the true terms come to. In the closing table, the gap
  between its square and your number is exact. The table is cut short only where the next numerator
  has over 1,000 digits, and you're never asked for one that large.

The proofs assume the claims of Stet's standard library and its big integers. They're about calls
that return, and don't rule out a crash. `stet prove --list-claims` lists them.

## What's checked at run time
Python's `math.isqrt` supplies each integer square root. On every call the tutor squares it and the
next integer, and stops if it's wrong. The compiler checks that nothing else asks Python. Each time
a number is put in lowest terms, the tutor checks that the division leaves no remainder. Arithmetic
that overflowed would stop the program too, and never give a wrong answer.

## What's only tested
- **Reading what you type:** your number, the symbols, brackets, the order of operations and what's
  refused as having two readings. Generated formulas are written in every spelling and read back,
  and each character below U+3100 is tried as an operator. Notation from other courses, such as
  `[x]` or `0.(3)`, has to be read as it's meant or else refused. Generated lists of terms are
  read back too.
- **Whether an answer is finished.** The same formulas are checked for a root in a divisor, for a
  decimal point, for being one fraction and for a mixed number anywhere in them. Numbers in brackets
  and lists with thousands commas are generated too, and typed into lessons.
- That the lesson is on the number and in the mode that you picked, and that a line reaches it
  whole. test/terminal.py pastes answers on each side of the limit at a real terminal.
- **All that's printed,** including the hints, the grade's percentage, and that numbers are in
  lowest terms. test/facts.py makes every slip and asks for every hint, at each step of 57 lessons,
  with and without `--by-hand`, and checks each sentence of the replies with arithmetic of its own.
  test/transcripts/ has whole lessons that are replayed word for word. That the right list gets the
  same reply as the right length is tested too.
- Which slip is named when several are true.
- How far the closing table goes, its decimals, and that each square is closer than the last and on
  the other side.

The tests also compare the terms and periods for every number up to 1,000 with Euclid's algorithm,
and test/student.py works whole lessons through the built program, with convergents of her own.

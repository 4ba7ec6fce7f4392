# Square Roots That Repeat

This is a terminal tutor for students of number theory who want to practice expanding a square root
as a continued fraction. You pick a whole number and work through its root one step at a time. The
tutor points out your slips, and asks you to spot when the terms begin to repeat. At the end it
squares the convergents, to show them closing in on your number, and gives you a grade.

## A first lesson
To build the tutor you need Stet, Python 3.11 or later, and a C compiler. Run
`stet release -o out/roots`, and keep out/roots.foreign beside the program.

Here is a whole lesson on √5, with one slip and one hint. The student types what follows each
question.

```console
$ out/roots 5
At each step, give the term (the whole part) and then exactly what's left over.
Write √5 as sqrt(5) or just r, as in (r - 5)/9. Any equal form will do.
You can also type hint, show (for the answer), help or quit.

Step 0. Start with √5.
Term (the whole part)? 2
Right. √5 is between 2 and 3, so the term is 2.
What's left over? r + 1
I read √5 + 1. The √5 part is right, so check the number beside it.
What's left over? r - 2
Right. √5 - 2 is left over.

Step 1. Flip what was left: 1/(√5 - 2) = √5 + 2
Term (the whole part)? hint
Put 2 in place of √5, and round the result down.
Term (the whole part)? 4
Right. √5 + 2 is between 4 and 5, so the term is 4.
What's left over? r - 2
Right. √5 - 2 is left over.
So far √5 = [2; 4, …]
Has the pattern come around? Type its length, or Enter if not: 1
Right. The period is 1: step 1 leaves √5 - 2, just as step 0 did.
√5 = [2; (4)], where the part in round brackets repeats forever.

Squaring the convergents shows them closing in on 5, from each side in turn:

  convergent   its square       exactly
  2/1          4.000000000000   5 - 1
  9/4          5.062500000000   5 + 1/16
  38/17        4.996539792387…  5 - 1/289
  161/72       5.000192901234…  5 + 1/5184
  682/305      4.999989250201…  5 - 1/93025
  2889/1292    5.000000599066…  5 + 1/1669264
  12238/5473   4.999999966615…  5 - 1/29953729
  51841/23184  5.000000001860…  5 + 1/537497856

Along the way: 9² - 5 × 4² = 1, which solves Pell's equation.

Grade: 5 right out of 6 (83%), with 1 slip, 0 answers shown and 1 hint.
```

If you leave out the number, the tutor suggests some for practice.

## Working a lesson
Each step starts with a number. You give its whole part, which is the step's *term*, and then the
*leftover*, which is the number minus the term. The next step starts with the *flip*, which is 1
over that leftover.

You can write an answer in any equal form, with `+ - * /`, round brackets, and `sqrt(7)`, `√7` or
just `r` for your root. So in a lesson on √7, `(r - 1)/3`, `(√28 - 2)/6` and `2/(sqrt(7) + 1)` are
all the same leftover. You can also type `hint` (twice for more), `show` to see the answer, `help`
or `quit`.

From step 1 on, each step ends by asking whether the pattern has come around. Press Enter to go on,
or finish the lesson by giving the *period*, even if it hasn't come around yet. You can give it as
the number of terms that repeat, or list exactly one round of them, starting from step 1. For √7,
`4`, `1,1,1,4`, `(1, 1, 1, 4)`, `[2; 1, 1, 1, 4]` and `[2; (1, 1, 1, 4)]` are all right. To list
just one term, use either of the last two forms, as in `[2; 4]` for √5. If the terms won't fit on a
line, give their length.

### Working by hand
If you add `--by-hand`, as in `out/roots --by-hand 7`, each step after step 0 has two more
questions. It begins by asking for the flip, which is *finished* once no divisor has a root in it.
After the leftover it asks for the *convergent*, which is what the terms so far come to. That is
finished once it's a whole number, or one over another. Neither has to be in lowest terms. The grade
gets a second line, which shows how you did at each kind of question.

## How answers are marked
Your grade is the marks that you earned, out of all those that you earned or lost. It's rounded down
to a whole percent.

**You earn a mark** for an answer that is exactly right, is finished, and can mean only one thing.

**You lose a mark** each time you type `show`, and for each *slip*. A slip is any wrong answer that
isn't in the table below. The tutor says where it went wrong, and asks again.

**Nothing else affects your grade.** Hints and help are free, and so is going on without giving the
period. For the answers in this table, the tutor says "(Not counted.)" and asks again.

| Question | What isn't counted | Example | What to type instead |
|-|-|-|-|
| any | The tutor can't read it. | `x - 2`, `1/2√7` | `r - 2`, `1/(2√7)` |
| flip or convergent | It's equal, but unfinished. | `3/(r-1)`, `2 + 1/2` | `(r+1)/2`, `5/2` |
| flip, leftover or convergent | It has a whole number and then a bracketed fraction, which could be a mixed number or a product. | `4(4/11)` | `48/11`, or a `*` for a product |
| flip or leftover | It has a decimal point, and isn't exact. | `0.549`, `r/3 - 0.333` | `r/3 - 1/3` |
| flip | Its value is a whole number or a plain fraction. | `14/9` | `(r+2)/3` |
| leftover | Its value is a plain fraction that isn't whole. | `2/3` | `r - 2` |
| leftover | It has already been flipped. | `1/(r-2)` | `r - 2` |
| convergent | It has a decimal point. | `2.5` | `5/2` |
| period | It can't be a length. | `0`, `2.5` | a whole number from 1 up |
| period | It's one whole number in brackets, which could be a length or a term. | `(2)`, `[2]` | `2`, or `[2; (2)]` |
| period | It's the only term that repeats. | `4` for √5 | `1`, or `[2; 4]` |
| period | It isn't the right list, and has a comma that could mark thousands, with a digit just before it and exactly three just after. | `[500; 1,000]`, `12,352` | `[500; 1000]`, `12352`, or a space after each comma between terms |

## Limits
- `·` always means times, and is never a decimal point, so `1·5` is 5.
- Multiplication and division are read from left to right. So `3(r+1) / 2·3` divides by 2 and then
  multiplies by 3. To divide by both, write `3(r+1) / (2·3)`.
- A line of over 4,000 bytes, counting its newline, stops the tutor with no grade.
- The tutor won't start on a number of over 18 digits, or one whose period has over 1,000,000 terms.
- The convergents stop before the first whose numerator has over 1,000 digits. You still get your
  grade.

In the last three cases it says that something is too large to handle, and exits with code 1.

## What's proved
These rules start from your answer as the tutor read it, and end at what it decides. Reading what
you type, and putting each decision into words, are only tested.

- **The expansion.** Each term that it expects is the true whole part, and each step's number is
  exactly 1 over the last leftover.
- **The period.** The terms repeat forever with the period that it accepts, and with its multiples.
  No other length works, even from a later start. The period is also where a leftover first comes
  back.
- **A list of terms** is right just when it's one round of the true terms from step 1, with the true
  term before any semicolon. Any other list is a slip just when none of its commas may mark
  thousands. If that list differs from steps that you've done, the tutor picks the first of them.
- **A wrong list gives away no term that you haven't reached.** Part of this is proved: if a wrong
  list runs past your steps, what it guesses there doesn't change which slip the tutor picks, and
  the reply looks up no later step. That its words give nothing else away is only tested.
- **Arithmetic on your answer.** Each sum, product, negation, reciprocal and square root is exact,
  and so is the value of a number's digits. Only 0 has no reciprocal, and no root is refused if it's
  rational or a rational multiple of yours. Placing a decimal point is only tested.
- **Marks.** An answer earns a mark just when it's exactly right, is finished and can mean only one
  thing. An answer with the true value is never a slip, finished or not.
- **What isn't counted.** No answer goes uncounted unless it's in the table above. A command, a line
  that can't be read, and a flip or leftover with a decimal point are never slips. Nor are the
  table's mixed numbers, numbers in brackets and thousands commas. That the table's other wrong
  answers are never slips is only tested.
- **The score.** Each mark, slip, `hint` and `show` is counted once, under the kind of question that
  was open. The grade's totals add up those counts.
- **The order.** The questions come in order from step 0, and each but the period is answered or
  shown before the next. Only the true period, or `show` in its place, completes the lesson. Flips
  and convergents are asked for only in a lesson by hand.
- **Explaining a slip.** The slip that it picks is true of your answer: a term is too large or too
  small, a flip, leftover or convergent is what that mistake gives, or the terms do or don't repeat
  at your length. When it compares a square with your number, the square and the comparison are
  right. When it names two steps to refute a period, you've done both, and they differ.
- **The convergents.** Each one is what the true terms come to. In the closing table, the gap
  between its square and your number is exact. The table is cut short only where the next numerator
  has over 1,000 digits, and you're never asked for one that large.

The proofs assume the claims of Stet's standard library and its big integers. They're about calls
that return, and don't rule out a crash. `stet prove --list-claims` lists them.

## What's checked at run time
Python's `math.isqrt` supplies each integer square root. On every call the tutor squares it and the
next integer, and stops if it's wrong. The compiler checks that nothing else asks Python. Each time
a number is put in lowest terms, the tutor checks that the division leaves no remainder. Arithmetic
that overflowed would stop the program too, and never give a wrong answer.

## What's only tested
- **Reading what you type.** This covers your number, the symbols, brackets, the order of operations
  and what's refused as having two readings. Generated formulas are written in every spelling and
  read back, and each character below U+3100 is tried as an operator. Notation from other courses,
  such as `[x]` or `0.(3)`, has to be read as it's meant or else refused. Generated lists of terms
  are read back too.
- **Noticing how an answer is written.** The same formulas are checked for a root in a divisor, for
  a decimal point, for being one fraction and for a mixed number anywhere in them. Numbers in
  brackets and lists with thousands commas are generated too, and typed into lessons.
- **Getting your input to the lesson.** Tests check that the lesson is on the number and in the mode
  that you picked, and that a line reaches it whole. test/terminal.py pastes answers on each side of
  the limit at a real terminal.
- **All that's printed.** This covers the hints, the grade's percentage, that numbers are in lowest
  terms, which slip is named when several are true, and that the right list gets the same reply as
  the right length. test/facts.py makes every slip and asks for every hint, at each step of 57
  lessons, with and without `--by-hand`, and checks each sentence of the replies with arithmetic of
  its own. The lessons in test/transcripts/, and the one on this page, are replayed word for word.
- **The closing table.** Tests check how far it goes, its decimals, and that each square is closer
  than the last and on the other side.

The tests also compare the terms and periods for every number up to 1,000 with Euclid's algorithm,
and test/student.py works whole lessons through the built program, with convergents of her own.

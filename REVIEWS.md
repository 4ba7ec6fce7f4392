# Reviews

## 2027-01-06, after "Take the period as its terms"
**No bug found.**

### What I tried
- 600 random lessons, on numbers of up to 18 digits, with and without `--by-hand`, checked against
  separate arithmetic. They had about 50,000 lines: right, wrong and unfinished answers in several
  spellings, and wrong lists at every step. The verdicts, the step that a list's slip names, the
  closing table and the grade all agreed. The right list always ended just as the right length did.
- About 150 odd answers by hand: lists with other brackets, dots, signs and spaces, two rounds, a
  round from another step, √41's false start, mixed numbers, bytes that aren't text, deep nesting,
  and lines near the limit. Also 0, 1, perfect squares and non-numbers as the lesson's number.
- A period of 980,744, √3 by hand until its convergent is too large (about 3,500 steps), and 20,000
  steps without `--by-hand`. Each took under 2 seconds.
- Running it through a link, beside a false math.py, piped into itself, and with its input closed.
  At a terminal, Ctrl-D, Ctrl-C and two idle minutes. If its Python helper is killed from outside,
  it says so at the next root and stops with exit code 101, with no grade.

### For the owner to decide
In each of these a student who has the mathematics right loses a mark. They follow from the ticket
or from NOTES.md, so I haven't called them bugs, but they sit badly with "A correct answer is never
marked wrong". Each could go uncounted instead.
1. **A term with a thousands comma.** √250001 is [500; 1000]. At its period question,
   `[500; 1,000]` is a slip: "No. Step 1 gave the term 1000, but you wrote 1." So is `1,000, 2,000`
   for √1000002. Only the true *length* is let off for such a comma (the open question in NOTES.md,
   which works as described). No number below 250,001 has a term that large.
2. **Terms that are run together.** `1114` for √7 is a slip, as a length. `12` for √3, whose terms
   are 1 and 2, gets "The terms do repeat every 12, but they repeat sooner than that too."
3. **A mixed number anywhere but alone as a convergent.** Step 3 of √19 leaves √19/2 − 1½.
   `r/2 - 1(1/2)` is read as a product, and is a slip: "I read (√19 - 1)/2. …" Written as
   `r/2 - 1 1/2`, it isn't counted.

# Reviews

## 2027-01-06, after "Take the period as its terms"
**No bug found.**

### What I tried
- 600 random lessons, on numbers of up to 18 digits, with and without `--by-hand`, checked against
  separate arithmetic. They had about 50,000 lines: right, wrong and unfinished answers in several
  spellings, and wrong lists at every step. The verdicts, the step that a list's slip names, the
  closing table and the grade all agreed. The right list always ended just as the right length did.
- About 150 odd answers by hand: lists with other brackets, dots, signs and spaces, two rounds, a
  round from another step, √41's false start, mixed numbers, bytes that aren't text, deep nesting,
  and lines near the limit. Also 0, 1, perfect squares and non-numbers as the lesson's number.
- A period of 980,744, √3 by hand until its convergent is too large (about 3,500 steps), and 20,000
  steps without `--by-hand`. Each took under 2 seconds.
- Running it through a link, beside a false math.py, piped into itself, and with its input closed.
  At a terminal, Ctrl-D, Ctrl-C and two idle minutes. If its Python helper is killed from outside,
  it says so at the next root and stops with exit code 101, with no grade.

### For the owner to decide
In each of these a student who has the mathematics right loses a mark. They follow from the ticket
or from NOTES.md, so I haven't called them bugs, but they sit badly with "A correct answer is never
marked wrong". Each could go uncounted instead.
1. **A term with a thousands comma.** √250001 is [500; 1000]. At its period question,
   `[500; 1,000]` is a slip: "No. Step 1 gave the term 1000, but you wrote 1." So is `1,000, 2,000`
   for √1000002. Only the true *length* is let off for such a comma (the open question in NOTES.md,
   which works as described). No number below 250,001 has a term that large.
2. **Terms that are run together.** `1114` for √7 is a slip, as a length. `12` for √3, whose terms
   are 1 and 2, gets "The terms do repeat every 12, but they repeat sooner than that too."
3. **A mixed number anywhere but alone as a convergent.** Step 3 of √19 leaves √19/2 − 1½.
   `r/2 - 1(1/2)` is read as a product, and is a slip: "I read (√19 - 1)/2. …" Written as
   `r/2 - 1 1/2`, it isn't counted.

## 2027-01-06, a second look, where the first review didn't go
**One small bug found.**

### The bug
**A decimal leftover costs a mark if it rounds to a whole number.**
- **Input:** `roots 10001`, and then `100`, `0.00` and `r-100`. The leftover is 0.004999…, which is
  0.00 to two places. Likewise `roots 9999`, with `99`, `1.0` and `r-99`, where it's 0.99499….
- **Right answer:** the decimal isn't counted, and the grade is 2 out of 2. NOTES.md says, with no
  exception, that "a decimal or plain fraction for a leftover" isn't marked. `0.005` and `0.99`
  aren't, at these same questions.
- **What it did:** it said "The √10001 has gone missing. …", and gave "Grade: 2 right out of 3
  (66%), with 1 slip".

### What I tried
- Every string of up to six of the symbols `4 7 r √ ( ) / - * .`, 1.1 million in all, as the end of
  a leftover. The 16,461 that it read had the values that a separate evaluator gave. Also every
  string of up to nine of `4 ( ) /` as a convergent, to see which are taken for mixed numbers.
- 19 lines built to be slow or deep, such as 195 nested reciprocals of a huge number, on an 18-digit
  root. Each took under a second.
- Leaving at each question of steps 0 to 4, after `help` and both hints, for eight numbers in both
  modes. The table's convergents and the grade's counts were right in all 304 lessons.
- The release build: moved to a folder with spaces and `√` in its name, found by the PATH, run from
  a deleted folder, with no environment, with bad `PYTHON…` settings, and 60 lessons at once.
  Without roots.foreign, or with a full disk for its output, it says so and stops.
- About 20 odd command lines, and input with a byte-order mark, CRLF and no last newline.
- At a terminal: Ctrl-Z and `fg`, even in mid-line, resizing, an arrow key, a half-erased `√`,
  non-blocking input, and output through `tee`.

### For the owner to decide
These could fairly be wanted, so I haven't called them bugs.
1. **A false period in round brackets can earn the mark.** At "So far √6 = [2; 2, …]", a student who
   thinks that the term 2 repeats may type `(2)`, as the tutor writes a part that repeats. NOTES.md
   makes that a length, so she gets "Right. The period is 2" and 100%, though the terms are 2, 4.
   The same guess as `[2; (2)]` is a slip. `(2)` is marked right for √12 too.
2. **A product after a slash is refused as having two readings only if it has no sign.** Step 2 of
   √7 flips to 3(√7 + 1) over 2·3. `3(r+1)/2(3)` isn't counted, but `3(r+1) / 2·3` is read from left
   to right, and is a slip: "I read (9√7 + 9)/2, …".
3. **A rounded leftover is a slip if it keeps the root.** At step 1 of √7, `0.549` isn't counted,
   and gets "Keep √7 in your answer". If she then types `r/3-0.333`, she loses a mark.
4. **A line that's too long loses the lesson's grade.** After three right answers, a paste of 4,100
   bytes stops the tutor, as README.md says, with no table and no grade. A convergent that's too
   large still gives both.

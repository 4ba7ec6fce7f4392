# Notes

## Rules that must always hold
1. A correct answer is never marked wrong, however it's written, and a wrong answer is never marked
   right. So a finished answer with one reading is marked right just when it's exactly right.
2. These never cost a mark: a line that can't be read, an equal but unfinished answer, a flip or
   leftover with a decimal point, and what could mean two things in one of the ways that README.md's
   table lists. An unfinished answer earns no mark either, and nor does one number in brackets as
   the period.
3. The terms that the tutor expects are the true continued fraction of the number's square root.
4. The period that it accepts is the shortest true one, and a few terms that happen to repeat never
   fool it. The right list of terms earns just what the right length does.
5. All the arithmetic is exact. When numbers grow too large to handle, the tutor says so and stops.
6. Python's integer square root is used only once squaring it and the next integer confirms it.
7. What the tutor says about a slip, or in a hint, is true.
8. The reply to a wrong list never gives away a term that the student hasn't reached.
9. The questions come in order, and no term or leftover is skipped, nor with `--by-hand` a flip or a
   convergent.
10. Asking for help or a hint never lowers the grade.
11. The grade's two lines always agree.

## Other rules that a user would notice

### Reading an answer
- A root sign covers only the next number or bracket, so `√7/9` is (√7)/9.
- These can't be read: what has two readings (`1/2√3`, `1 / 2/3` or `0.1(6)`), digits with a space
  between them (`4 4/11`), a division by zero, brackets nested about 200 deep, and a root that's
  neither rational nor a multiple of the lesson's, even in a product such as `√2·√3` for √6.
- `[x]` and `{x}` may group, or mean the whole part and the fractional part. They're read only after
  a root sign, as in `sqrt{7}`, and in `[k]` for a whole number k.
- A whole number and then a bracketed fraction is a product just after a root sign, as in
  `√19(1/2)`, and at the term and period questions. So are `(4)(4/11)` and `4(4)/11`. An answer
  that has both a decimal point and what may be a mixed number gets the reply about mixed numbers.

### The period
- One bare number is a length, and so are terms that are run together, as in `1114`.
- `(+2)` and `(2.0)` are one number in brackets. A calculation, such as `(1+1)` or `(4/2)`, is a
  length.
- A list's numbers are plain digits, of any size. A list with a sign, a comma or dots at its end,
  two pairs of round brackets, square ones and no semicolon, or a comma before its semicolon, as in
  `[1,000; 2,000]`, can't be read. Nor can a list at any other question.
- A right list is right even if a comma in it could mark thousands, as in `1,166` for √7055.
- A wrong list that differs from none of the student's steps gets the reply that its length would as
  a slip, if she has done that many steps. If it's longer, the reply is always the same.
- If she says that the pattern hasn't come around when it has, the tutor gives a nudge.

### Flips and convergents, with `--by-hand`
- An equal flip is unfinished if any divisor has a root written in it, even one that works out
  whole, as in `(r+2)/√9`. A division under a root sign, as in `√(7/9)`, is fine.
- For a slip in a flip, the tutor names the first of these that fits its value, shown here for
  (√19 − 2)/3, which flips to (√19 + 2)/5: the leftover itself; the wrong sign in the conjugate,
  (√19 − 2)/5; the leftover's denominator lost from the top, (√19 + 2)/15; the negative of the flip;
  the numerator's brackets left out, √19 + 2/5; anything else.
- Spaces around a convergent's numbers and enclosing round brackets make no difference. A convergent
  with a sign, such as `+3` or `-9/-2`, is unfinished, and `9 ÷ 2` is one fraction.
- For a slip in a convergent, the tutor names the first of these that fits its value: upside down;
  the last step's convergent; from step 2 on, the last two convergents' tops and bottoms added, with
  the term left out; anything else.
- A convergent that's too large isn't asked for. The lesson ends there, with the table of those that
  fit, the grade and then the message.

### Starting and ending
- A perfect square is explained, and the student picks again.
- A list of over 60 terms is shown as its first 20 and its last 20.
- The end of the input is the same as `quit`, and both exit with 0.
- The closing table has a step's convergent once that step's term is answered or shown, and has at
  least eight once the student has the period. Its decimals are cut off at 12 places, and never
  rounded.
- The grade's second line leaves out a kind of question with nothing marked, and is itself left out
  if there's nothing to grade.

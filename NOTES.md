# Notes

## Open questions about the spec
- **Are `(+2)` and `(2.0)` "one whole number with only brackets around it"?** I took it that they
  are, since one number in brackets must never earn the period's mark. A calculation, such as
  `(1+1)` or `(4/2)`, is still a length.

## Rules that must always hold
1. A correct answer is never marked wrong, however I write it. If the tutor can't read it, that
   costs me nothing.
2. A wrong answer is never marked right.
3. The terms that the tutor expects are the true continued fraction of my number's square root.
4. The period that it accepts is the shortest true one. A few terms that happen to repeat never
   fool it.
5. Python's integer square root is used only once squaring it and the next integer confirms it.
6. All the arithmetic is exact. When numbers grow too large to handle, the tutor says so and stops.
7. What the tutor tells me about a slip, or in a hint, is true.
8. The questions come in order, and no term or leftover is skipped, nor with `--by-hand` a flip or a
   convergent. Asking for help or a hint never lowers my grade.
9. An equal but unfinished answer neither earns nor costs a mark.
10. A finished flip or convergent is marked right just when it's exactly right.
11. The grade's two lines always agree.
12. The right list of terms earns just what the right length does.
13. The reply to a wrong list never gives away a term that I haven't reached.
14. One number in brackets never earns the period's mark.
15. A flip or leftover with a decimal point never costs me a mark, and earns one only if it's exact.
16. What could mean two things in one of the ways that README.md lists never costs me a mark.

## Other rules that a user would notice
- What's left over is the number minus its term, such as √7 − 2. Its reciprocal is neither right nor
  wrong: the tutor says what it wants and asks again.
- A root sign covers only the next number or bracket, so `√7/9` is (√7)/9.
- One bare number at the period question is a length, and so are terms that are run together, as in
  `1114`. The one repeating term of a root such as √5 isn't marked by itself. The tutor asks for the
  count.
- A list's numbers are plain digits, of any size. A list with a sign, a comma at its end, two pairs
  of round brackets, square ones and no semicolon, or a comma before its semicolon, as in
  `[1,000; 2,000]`, can't be read. Nor can a list at any other question.
- A list has to be exactly one round, from step 1. Two rounds are a slip, and so is a round that
  starts at another step.
- A right list is right even if a comma in it could mark thousands, as in `1,166` for √7055.
- A wrong list that differs from none of her steps gets the reply that its length would as a slip,
  if she has done that many steps. If it's longer, the reply is always the same, so it doesn't say
  which of her guesses were good.
- The true period is accepted at any step from step 1 on, even before it has come around.
- Saying that the pattern hasn't come around is never a slip. If it has, the tutor gives a nudge.
- A plain fraction for a leftover isn't marked. A whole value with no decimal point, such as `0` or
  `3/3`, is a slip.
- These aren't marked either: what has two readings (`1/2√3`, `1 / 2/3` or `0.1(6)`), a division by
  zero, brackets nested about 200 deep, and a root that's neither rational nor a multiple of the
  lesson's, even in a product such as `√2·√3` for √6.
- Nor is an answer with `[x]` or `{x}`, which may group or mean the whole part and the fractional
  part. They're read only after a root sign, as in `sqrt{7}`, and in `[k]` for a whole number k.
- A whole number and then a bracketed fraction is a product just after a root sign, as in
  `√19(1/2)`, and at the term and period questions. So are `(4)(4/11)` and `4(4)/11`. An answer
  that has both a decimal point and what may be a mixed number gets the reply about mixed numbers.
- The grade is right answers out of right answers, slips and shown answers, rounded down to a whole
  percent. Hints are counted, but cost nothing.
- The convergents go as far as the student worked, and to at least eight once she has the period.
  Their squares' decimals are cut off at 12 places, and never rounded.
- A perfect square is explained, and the student picks again.
- The end of the input is the same as `quit`. Both give the convergents so far and the grade, and
  exit with 0.
- A list of over 60 terms is shown as its first 20 and its last 20.

With `--by-hand`:
- An equal flip is unfinished if any divisor has a root written in it, even one that works out
  whole, as in `(r+2)/√9`. A division under a root sign, as in `√(7/9)`, is fine. A flip whose value
  is rational isn't marked, and nor is a wrong one with a decimal point.
- Any other wrong flip is a slip, however it's written. The tutor names the first of these that fits
  its value, shown here for (√19 − 2)/3, which flips to (√19 + 2)/5: the leftover itself; the wrong
  sign in the conjugate, (√19 − 2)/5; the leftover's denominator lost from the top, (√19 + 2)/15;
  the negative of the flip; the numerator's brackets left out, √19 + 2/5; anything else.
- Spaces around a convergent's numbers and enclosing round brackets make no difference. Digits with
  a space between them, as in `4 4/11`, can't be read, here as elsewhere. A convergent with a
  decimal point is never marked. One with a sign, such as `+3` or `-9/-2`, is unfinished, and
  `9 ÷ 2` is one fraction.
- Any other wrong convergent is a slip. The tutor names the first of these that fits its value:
  upside down; the last step's convergent; from step 2 on, the last two convergents' tops and
  bottoms added, with the term left out; anything else.
- A convergent that's too large isn't asked for. The lesson ends there, with the table of those that
  fit, the grade, the message and exit code 1.
- The closing table has a step's convergent once that step's term is answered or shown.
- The grade's second line leaves out a kind of question with nothing marked, and is itself left out
  if there's nothing to grade.

# Notes

## Open questions about the spec
- **What is "what's left over"?** The tutor asks for the number minus its term, such as √7 − 2.
  Some courses mean the reciprocal of that, (√7 + 2)/3. That's neither right nor wrong here: the
  tutor says what it wants and asks again. It can't be accepted, since for √2 a lost sign gives the
  same number.
- **How large is "too large to handle"?** The spec gives no sizes. README.md lists the ones chosen.
- **How far does a root sign reach?** Only over the next number or bracket, so `√7/9` is (√7)/9. A
  student who means √(7/9) by it has slipped, like one who writes `√7 - 1/3` for (√7 - 1)/3. The
  alternative is to refuse it, which would also refuse the usual `√7/3 - 1/3`.

## Rules that must always hold
1. A correct answer is never marked wrong, however I write it. If the tutor can't read it, that
   costs me nothing.
2. A wrong answer is never marked right.
3. The terms that the tutor expects are the true continued fraction of my number's square root.
4. The period that it accepts is the shortest true one. A few terms that happen to repeat never
   fool it.
5. Python's integer square root is used only once squaring it and the next integer confirms it.
6. All the arithmetic is exact. When numbers grow too large to handle, the tutor says so and stops.
7. What the tutor tells me about a slip, or in a hint, is true.
8. The questions come in order, and no term or leftover is skipped. Asking for help or a hint never
   lowers my grade.

## Other rules that a user would notice
- The period is given as a length. A list of terms isn't marked, and nor is the one repeating term
  of a root such as √5. The tutor asks for the count. Terms that are run together, as in `1114`,
  are read as a length.
- The true period is accepted at any step from step 1 on, even before it has come around.
- Saying that the pattern hasn't come around is never a slip. If it has, the tutor gives a nudge.
- These aren't marked either: a decimal or plain fraction for a leftover, what has two readings
  (`1/2√3`, `1 / 2/3` or `0.1(6)`), a division by zero, brackets nested about 200 deep, and a root
  that's neither rational nor a multiple of the lesson's, even in a product such as `√2·√3` for √6.
- Nor is an answer with `[x]` or `{x}`, which may group or mean the whole part and the fractional
  part. They're read only after a root sign, as in `sqrt{7}`, and in `[k]` for a whole number k.
- The grade is right answers out of right answers, slips and shown answers, rounded down to a whole
  percent. Hints are counted, but cost nothing.
- The convergents go as far as the student worked, and to at least eight once she has the period.
  Their squares' decimals are cut off at 12 places, and never rounded.
- A perfect square is explained, and the student picks again.
- The end of the input is the same as `quit`. Both give the convergents so far and the grade, and
  exit with 0.
- A list of over 60 terms is shown as its first 20 and its last 20.

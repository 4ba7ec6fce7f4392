# Notes

## Open questions about the spec
- **What is "what's left over"?** The tutor asks for the number minus its term, such as √7 − 2.
  Some courses mean the reciprocal of that, (√7 + 2)/3. That's neither right nor wrong here: the
  tutor says what it wants and asks again. It can't be accepted, since for √2 a lost sign gives the
  same number.
- **How large is "too large to handle"?** The spec gives no sizes. README.md lists the ones chosen.

## Rules that must always hold
1. A correct answer is never marked wrong, however I write it. If the tutor can't read it, that
   costs me nothing.
2. A wrong answer is never marked right.
3. The terms that the tutor expects are the true continued fraction of my number's square root.
4. The period that it accepts is the shortest true one. A few terms that happen to repeat never
   fool it.
5. Python's integer square root is used only once squaring it and the next integer confirms it.
6. All the arithmetic is exact. When numbers grow too large to handle, the tutor says so and stops.

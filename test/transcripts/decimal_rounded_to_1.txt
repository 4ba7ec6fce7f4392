$ roots 9999
At each step, give the term (the whole part) and then exactly what's left over.
Write √9999 as sqrt(9999) or just r, as in (r - 5)/9. Any equal form will do.
You can also type hint, show (for the answer), help or quit.

Step 0. Start with √9999.
Term (the whole part)? 99
Right. √9999 is between 99 and 100, so the term is 99.
What's left over? 1.0
No decimal or plain fraction is exact here. Keep √9999 in your answer. (Not counted.)
What's left over? 3/3
The √9999 has gone missing. Taking a whole number away can't remove it.
What's left over? r-99.0
Right. √9999 - 99 is left over.

Step 1. Flip what was left: 1/(√9999 - 99) = (√9999 + 99)/198
Term (the whole part)? quit

Squaring the convergents shows them closing in on 9999, from each side in turn:

  convergent  its square         exactly
  99/1        9801.000000000000  9999 - 198

Grade: 2 right out of 3 (66%), with 1 slip, 0 answers shown and 0 hints.

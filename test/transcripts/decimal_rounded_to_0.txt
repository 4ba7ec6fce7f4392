$ roots 10001
At each step, give the term (the whole part) and then exactly what's left over.
Write √10001 as sqrt(10001) or just r, as in (r - 5)/9. Any equal form will do.
You can also type hint, show (for the answer), help or quit.

Step 0. Start with √10001.
Term (the whole part)? 100
Right. √10001 is between 100 and 101, so the term is 100.
What's left over? 0.00
No decimal or plain fraction is exact here. Keep √10001 in your answer. (Not counted.)
What's left over? 0.005
No decimal or plain fraction is exact here. Keep √10001 in your answer. (Not counted.)
What's left over? 0
The √10001 has gone missing. Taking a whole number away can't remove it.
What's left over? r-100
Right. √10001 - 100 is left over.

Step 1. Flip what was left: 1/(√10001 - 100) = √10001 + 100
Term (the whole part)? quit

Squaring the convergents shows them closing in on 10001, from each side in turn:

  convergent  its square          exactly
  100/1       10000.000000000000  10001 - 1

Grade: 2 right out of 3 (66%), with 1 slip, 0 answers shown and 0 hints.

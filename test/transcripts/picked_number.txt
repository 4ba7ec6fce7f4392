$ roots --by-hand
Let's expand a square root as a continued fraction. Good numbers for practice:
  2, 3, 6     to warm up
  7, 14, 23   for a few more steps
  13, 41, 55  where the first terms may fool you
  19, 61, 94  for a long walk

Pick a whole number: 16
16 is a perfect square: its root is exactly 4. Nothing is left over, so the expansion
is just [4], and never repeats. Try 17 instead.

Pick a whole number: 6
At each step, give the term (the whole part) and then exactly what's left over.
Write √6 as sqrt(6) or just r, as in (r - 5)/9. Any equal form will do.
From step 1 on, you also give the flip, with no root in its denominator, and the
convergent, as one fraction.
You can also type hint, show (for the answer), help or quit.

Step 0. Start with √6.
Term (the whole part)? 2
Right. √6 is between 2 and 3, so the term is 2.
What's left over? r-2
Right. √6 - 2 is left over.

Step 1. Flip √6 - 2, and clear the root from the denominator.
Flipped? quit

Squaring the convergents shows them closing in on 6, from each side in turn:

  convergent  its square      exactly
  2/1         4.000000000000  6 - 2

Grade: 2 right out of 2 (100%), with 0 slips, 0 answers shown and 0 hints.
By question: terms 1 of 1, leftovers 1 of 1.

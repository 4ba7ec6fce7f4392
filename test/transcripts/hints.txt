$ roots --by-hand 19
At each step, give the term (the whole part) and then exactly what's left over.
Write √19 as sqrt(19) or just r, as in (r - 5)/9. Any equal form will do.
From step 1 on, you also give the flip, with no root in its denominator, and the
convergent, as one fraction.
You can also type hint, show (for the answer), help or quit.

Step 0. Start with √19.
Term (the whole part)? hint
Find the largest whole number whose square is at most 19.
Term (the whole part)? hint
4² is 16, and 5² is 25.
Term (the whole part)? 4
Right. √19 is between 4 and 5, so the term is 4.
What's left over? h
Take the term away, and leave √19 as it is.
What's left over? ?
Write down √19 - 4.
What's left over? r-4
Right. √19 - 4 is left over.

Step 1. Flip √19 - 4, and clear the root from the denominator.
Flipped? hint
Turn it upside down, and multiply top and bottom by the new bottom's conjugate.
Flipped? hint
1/(√19 - 4) is (√19 + 4)/(19 - 4²). Tidy that up.
Flipped? (r+4)/3
Right. 1/(√19 - 4) = (√19 + 4)/3
Term (the whole part)? hint
Put 4 in place of √19, and round the result down.
Term (the whole part)? hint
(√19 + 4)/3 is between 8/3 and 9/3.
Term (the whole part)? 2
Right. (√19 + 4)/3 is between 2 and 3, so the term is 2.
What's left over? hint
Write the term as a fraction over 3, and take it away.
What's left over? hint
Tidy up (√19 + 4 - 6)/3.
What's left over? (r-2)/3
Right. (√19 - 2)/3 is left over.
So far √19 = [4; 2, …]
Convergent? hint
Add 1 over this term to step 0's term, and make one fraction.
Convergent? hint
Work out (2 × 4 + 1)/2.
Convergent? 9/2
Right. The convergent is 9/2, and 9² - 19 × 2² = 5.
Has the pattern come around? Type its length, or Enter if not: hint
Compare leftovers, not terms. Once a leftover comes back, all that follows repeats.
Has the pattern come around? Type its length, or Enter if not: hint
No leftover has come back yet, so keep going.
Has the pattern come around? Type its length, or Enter if not: exit

Squaring the convergents shows them closing in on 19, from each side in turn:

  convergent  its square       exactly
  4/1         16.000000000000  19 - 3
  9/2         20.250000000000  19 + 5/4

Grade: 6 right out of 6 (100%), with 0 slips, 0 answers shown and 14 hints.
By question: flips 1 of 1, terms 2 of 2, leftovers 2 of 2, convergents 1 of 1.

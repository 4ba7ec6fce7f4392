$ roots --by-hand 2
At each step, give the term (the whole part) and then exactly what's left over.
Write √2 as sqrt(2) or just r, as in (r - 5)/9. Any equal form will do.
From step 1 on, you also give the flip, with no root in its denominator, and the
convergent, as one fraction.
You can also type hint, show (for the answer), help or quit.

Step 0. Start with √2.
Term (the whole part)? 1
Right. √2 is between 1 and 2, so the term is 1.
What's left over? r-1
Right. √2 - 1 is left over.

Step 1. Flip √2 - 1, and clear the root from the denominator.
Flipped? r-1
That's what was left over. Work out 1 over it.
Flipped? show
1/(√2 - 1) = √2 + 1
Term (the whole part)? 2
Right. √2 + 1 is between 2 and 3, so the term is 2.
What's left over? r-1
Right. √2 - 1 is left over.
So far √2 = [1; 2, …]
Convergent? show
The convergent is 3/2, and 3² - 2 × 2² = 1.
Has the pattern come around? Type its length, or Enter if not: 
On we go, but look back: one of your leftovers has already come up again.

Step 2. Flip √2 - 1, and clear the root from the denominator.
Flipped? r+1
Right. 1/(√2 - 1) = √2 + 1
Term (the whole part)? show
√2 + 1 is between 2 and 3, so the term is 2.
What's left over? r-1
Right. √2 - 1 is left over.
So far √2 = [1; 2, 2, …]
Convergent? 7/5
Right. The convergent is 7/5, and 7² - 2 × 5² = -1.
Has the pattern come around? Type its length, or Enter if not: show
The period is 1: step 1 leaves √2 - 1, just as step 0 did.
√2 = [1; (2)], where the part in round brackets repeats forever.

Squaring the convergents shows them closing in on 2, from each side in turn:

  convergent  its square       exactly
  1/1         1.000000000000   2 - 1
  3/2         2.250000000000   2 + 1/4
  7/5         1.960000000000   2 - 1/25
  17/12       2.006944444444…  2 + 1/144
  41/29       1.998810939357…  2 - 1/841
  99/70       2.000204081632…  2 + 1/4900
  239/169     1.999964987220…  2 - 1/28561
  577/408     2.000006007304…  2 + 1/166464

Along the way: 3² - 2 × 2² = 1, which solves Pell's equation.

Grade: 7 right out of 12 (58%), with 1 slip, 4 answers shown and 0 hints.
By question: flips 1 of 3, terms 2 of 3, leftovers 3 of 3, convergents 1 of 2, period 0 of 1.

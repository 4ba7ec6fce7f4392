$ roots --by-hand 999999999999999999
At each step, give the term (the whole part) and then exactly what's left over.
Write √999999999999999999 as sqrt(999999999999999999) or just r, as in (r - 5)/9. Any equal form will do.
From step 1 on, you also give the flip, with no root in its denominator, and the
convergent, as one fraction.
You can also type hint, show (for the answer), help or quit.

Step 0. Start with √999999999999999999.
Term (the whole part)? 999999999
Right. √999999999999999999 is between 999999999 and 1000000000, so the term is 999999999.
What's left over? r-999999999
Right. √999999999999999999 - 999999999 is left over.

Step 1. Flip √999999999999999999 - 999999999, and clear the root from the denominator.
Flipped? (r+999999999)/1999999998
Right. 1/(√999999999999999999 - 999999999) = (√999999999999999999 + 999999999)/1999999998
Term (the whole part)? 1
Right. (√999999999999999999 + 999999999)/1999999998 is between 1 and 2, so the term is 1.
What's left over? (r-999999999)/1999999998
Right. (√999999999999999999 - 999999999)/1999999998 is left over.
So far √999999999999999999 = [999999999; 1, …]
Convergent? 1000000000
Right. The convergent is 1000000000/1, and 1000000000² - 999999999999999999 × 1² = 1.
Has the pattern come around? Type its length, or Enter if not: 

Step 2. Flip (√999999999999999999 - 999999999)/1999999998, and clear the root from the denominator.
Flipped? r+999999999
Right. 1999999998/(√999999999999999999 - 999999999) = 1999999998(√999999999999999999 + 999999999)/1999999998 = √999999999999999999 + 999999999
Term (the whole part)? 1999999998
Right. √999999999999999999 + 999999999 is between 1999999998 and 1999999999, so the term is 1999999998.
What's left over? r-999999999
Right. √999999999999999999 - 999999999 is left over.
So far √999999999999999999 = [999999999; 1, 1999999998, …]
Convergent? 1999999999000000000/1999999999
That's the last step's convergent. Use the term 1999999998 too.
Convergent? 1999999998999999999/1999999999
Right. The convergent is 1999999998999999999/1999999999, and 1999999998999999999² - 999999999999999999 × 1999999999² = -1999999998.
Has the pattern come around? Type its length, or Enter if not: quit

Squaring the convergents shows them closing in on 999999999999999999, from each side in turn:

  convergent                its square                         exactly
  999999999/1                999999998000000001.000000000000   999999999999999999 - 1999999998
  1000000000/1              1000000000000000000.000000000000   999999999999999999 + 1
  1999999998999999999/1999999999   999999999999999998.999999999500…  999999999999999999 - 1999999998/3999999996000000001

Along the way: 1000000000² - 999999999999999999 × 1² = 1, which solves Pell's equation.

Grade: 10 right out of 11 (90%), with 1 slip, 0 answers shown and 0 hints.
By question: flips 2 of 2, terms 3 of 3, leftovers 3 of 3, convergents 2 of 3.

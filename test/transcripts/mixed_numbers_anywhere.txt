$ roots --by-hand 19
At each step, give the term (the whole part) and then exactly what's left over.
Write √19 as sqrt(19) or just r, as in (r - 5)/9. Any equal form will do.
From step 1 on, you also give the flip, with no root in its denominator, and the
convergent, as one fraction.
You can also type hint, show (for the answer), help or quit.

Step 0. Start with √19.
Term (the whole part)? 4
Right. √19 is between 4 and 5, so the term is 4.
What's left over? r-4
Right. √19 - 4 is left over.

Step 1. Flip √19 - 4, and clear the root from the denominator.
Flipped? r/3 + 1(1/3)
That could be a product or a mixed number. Write one fraction. (Not counted.)
Flipped? (r+4)/3
Right. 1/(√19 - 4) = (√19 + 4)/3
Term (the whole part)? 2
Right. (√19 + 4)/3 is between 2 and 3, so the term is 2.
What's left over? (r-2)/3
Right. (√19 - 2)/3 is left over.
So far √19 = [4; 2, …]
Convergent? 1+3(1/2)
That could be a product or a mixed number. Write one fraction. (Not counted.)
Convergent? 9/2
Right. The convergent is 9/2, and 9² - 19 × 2² = 5.
Has the pattern come around? Type its length, or Enter if not: 

Step 2. Flip (√19 - 2)/3, and clear the root from the denominator.
Flipped? 3(r+2)/15
Right. 3/(√19 - 2) = 3(√19 + 2)/15 = (√19 + 2)/5
Term (the whole part)? 1
Right. (√19 + 2)/5 is between 1 and 2, so the term is 1.
What's left over? (r-3)/5
Right. (√19 - 3)/5 is left over.
So far √19 = [4; 2, 1, …]
Convergent? 13/3
Right. The convergent is 13/3, and 13² - 19 × 3² = -2.
Has the pattern come around? Type its length, or Enter if not: 

Step 3. Flip (√19 - 3)/5, and clear the root from the denominator.
Flipped? √19(1/2) + 3/2
Right. 5/(√19 - 3) = 5(√19 + 3)/10 = (√19 + 3)/2
Term (the whole part)? 3
Right. (√19 + 3)/2 is between 3 and 4, so the term is 3.
What's left over? r/2 - 1(1/2)
That could be a product or a mixed number. Write one fraction. (Not counted.)
What's left over? r/2 - 3(1/2)
That could be a product or a mixed number. Write one fraction. (Not counted.)
What's left over? r/2-1.5
Right. (√19 - 3)/2 is left over.
So far √19 = [4; 2, 1, 3, …]
Convergent? quit

Squaring the convergents shows them closing in on 19, from each side in turn:

  convergent  its square        exactly
  4/1         16.000000000000   19 - 3
  9/2         20.250000000000   19 + 5/4
  13/3        18.777777777777…  19 - 2/9
  48/11       19.041322314049…  19 + 5/121

Grade: 13 right out of 13 (100%), with 0 slips, 0 answers shown and 0 hints.
By question: flips 3 of 3, terms 4 of 4, leftovers 4 of 4, convergents 2 of 2.

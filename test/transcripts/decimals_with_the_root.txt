$ roots --by-hand 7
At each step, give the term (the whole part) and then exactly what's left over.
Write √7 as sqrt(7) or just r, as in (r - 5)/9. Any equal form will do.
From step 1 on, you also give the flip, with no root in its denominator, and the
convergent, as one fraction.
You can also type hint, show (for the answer), help or quit.

Step 0. Start with √7.
Term (the whole part)? 2
Right. √7 is between 2 and 3, so the term is 2.
What's left over? r-2
Right. √7 - 2 is left over.

Step 1. Flip √7 - 2, and clear the root from the denominator.
Flipped? r/3+0.667
That isn't exactly right. Write it without decimals. (Not counted.)
Flipped? r/3+2/3
Right. 1/(√7 - 2) = (√7 + 2)/3
Term (the whole part)? 1
Right. (√7 + 2)/3 is between 1 and 2, so the term is 1.
What's left over? 0.549
No decimal or plain fraction is exact here. Keep √7 in your answer. (Not counted.)
What's left over? r/3-0.333
That isn't exactly right. Write it without decimals. (Not counted.)
What's left over? (r-1)*0.333
That isn't exactly right. Write it without decimals. (Not counted.)
What's left over? (r-1)/3
Right. (√7 - 1)/3 is left over.
So far √7 = [2; 1, …]
Convergent? 3
Right. The convergent is 3/1, and 3² - 7 × 1² = 2.
Has the pattern come around? Type its length, or Enter if not: 

Step 2. Flip (√7 - 1)/3, and clear the root from the denominator.
Flipped? 0.5r+0.5
Right. 3/(√7 - 1) = 3(√7 + 1)/6 = (√7 + 1)/2
Term (the whole part)? quit

Squaring the convergents shows them closing in on 7, from each side in turn:

  convergent  its square      exactly
  2/1         4.000000000000  7 - 3
  3/1         9.000000000000  7 + 2

Grade: 7 right out of 7 (100%), with 0 slips, 0 answers shown and 0 hints.
By question: flips 2 of 2, terms 2 of 2, leftovers 2 of 2, convergents 1 of 1.

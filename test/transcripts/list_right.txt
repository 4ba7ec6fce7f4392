$ roots 7
At each step, give the term (the whole part) and then exactly what's left over.
Write √7 as sqrt(7) or just r, as in (r - 5)/9. Any equal form will do.
You can also type hint, show (for the answer), help or quit.

Step 0. Start with √7.
Term (the whole part)? 2
Right. √7 is between 2 and 3, so the term is 2.
What's left over? r-2
Right. √7 - 2 is left over.

Step 1. Flip what was left: 1/(√7 - 2) = (√7 + 2)/3
Term (the whole part)? 1
Right. (√7 + 2)/3 is between 1 and 2, so the term is 1.
What's left over? (r-1)/3
Right. (√7 - 1)/3 is left over.
So far √7 = [2; 1, …]
Has the pattern come around? Type its length, or Enter if not: 

Step 2. Flip what was left: 3/(√7 - 1) = 3(√7 + 1)/6 = (√7 + 1)/2
Term (the whole part)? 1
Right. (√7 + 1)/2 is between 1 and 2, so the term is 1.
What's left over? (r-1)/2
Right. (√7 - 1)/2 is left over.
So far √7 = [2; 1, 1, …]
Has the pattern come around? Type its length, or Enter if not: 

Step 3. Flip what was left: 2/(√7 - 1) = 2(√7 + 1)/6 = (√7 + 1)/3
Term (the whole part)? 1
Right. (√7 + 1)/3 is between 1 and 2, so the term is 1.
What's left over? (r-2)/3
Right. (√7 - 2)/3 is left over.
So far √7 = [2; 1, 1, 1, …]
Has the pattern come around? Type its length, or Enter if not: 

Step 4. Flip what was left: 3/(√7 - 2) = 3(√7 + 2)/3 = √7 + 2
Term (the whole part)? 4
Right. √7 + 2 is between 4 and 5, so the term is 4.
What's left over? r-2
Right. √7 - 2 is left over.
So far √7 = [2; 1, 1, 1, 4, …]
Has the pattern come around? Type its length, or Enter if not: 1,1,1,4
Right. The period is 4: step 4 leaves √7 - 2, just as step 0 did.
√7 = [2; (1, 1, 1, 4)], where the part in round brackets repeats forever.

Squaring the convergents shows them closing in on 7, from each side in turn:

  convergent  its square       exactly
  2/1         4.000000000000   7 - 3
  3/1         9.000000000000   7 + 2
  5/2         6.250000000000   7 - 3/4
  8/3         7.111111111111…  7 + 1/9
  37/14       6.984693877551…  7 - 3/196
  45/17       7.006920415224…  7 + 2/289
  82/31       6.996878251821…  7 - 3/961
  127/48      7.000434027777…  7 + 1/2304

Along the way: 8² - 7 × 3² = 1, which solves Pell's equation.

Grade: 11 right out of 11 (100%), with 0 slips, 0 answers shown and 0 hints.

$ roots 3
At each step, give the term (the whole part) and then exactly what's left over.
Write √3 as sqrt(3) or just r, as in (r - 5)/9. Any equal form will do.
You can also type hint, show (for the answer), help or quit.

Step 0. Start with √3.
Term (the whole part)? 1
Right. √3 is between 1 and 2, so the term is 1.
What's left over? r-1
Right. √3 - 1 is left over.

Step 1. Flip what was left: 1/(√3 - 1) = (√3 + 1)/2
Term (the whole part)? 1
Right. (√3 + 1)/2 is between 1 and 2, so the term is 1.
What's left over? 1/(r+1)
Right. (√3 - 1)/2 is left over.
So far √3 = [1; 1, …]
Has the pattern come around? Type its length, or Enter if not: 

Step 2. Flip what was left: 2/(√3 - 1) = 2(√3 + 1)/2 = √3 + 1
Term (the whole part)? 2
Right. √3 + 1 is between 2 and 3, so the term is 2.
What's left over? r-1
Right. √3 - 1 is left over.
So far √3 = [1; 1, 2, …]
Has the pattern come around? Type its length, or Enter if not: 2
Right. The period is 2: step 2 leaves √3 - 1, just as step 0 did.
√3 = [1; (1, 2)], where the part in round brackets repeats forever.

Squaring the convergents shows them closing in on 3, from each side in turn:

  convergent  its square       exactly
  1/1         1.000000000000   3 - 2
  2/1         4.000000000000   3 + 1
  5/3         2.777777777777…  3 - 2/9
  7/4         3.062500000000   3 + 1/16
  19/11       2.983471074380…  3 - 2/121
  26/15       3.004444444444…  3 + 1/225
  71/41       2.998810232004…  3 - 2/1681
  97/56       3.000318877551…  3 + 1/3136

Along the way: 2² - 3 × 1² = 1, which solves Pell's equation.

Grade: 7 right out of 7 (100%), with 0 slips, 0 answers shown and 0 hints.

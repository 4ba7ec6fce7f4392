$ roots 7055
At each step, give the term (the whole part) and then exactly what's left over.
Write √7055 as sqrt(7055) or just r, as in (r - 5)/9. Any equal form will do.
You can also type hint, show (for the answer), help or quit.

Step 0. Start with √7055.
Term (the whole part)? 83
Right. √7055 is between 83 and 84, so the term is 83.
What's left over? r-83
Right. √7055 - 83 is left over.

Step 1. Flip what was left: 1/(√7055 - 83) = (√7055 + 83)/166
Term (the whole part)? 1
Right. (√7055 + 83)/166 is between 1 and 2, so the term is 1.
What's left over? (r-83)/166
Right. (√7055 - 83)/166 is left over.
So far √7055 = [83; 1, …]
Has the pattern come around? Type its length, or Enter if not: 

Step 2. Flip what was left: 166/(√7055 - 83) = 166(√7055 + 83)/166 = √7055 + 83
Term (the whole part)? 166
Right. √7055 + 83 is between 166 and 167, so the term is 166.
What's left over? r-83
Right. √7055 - 83 is left over.
So far √7055 = [83; 1, 166, …]
Has the pattern come around? Type its length, or Enter if not: 1,167
If a comma marks thousands, leave it out. If not, put a space after it. (Not counted.)
Has the pattern come around? Type its length, or Enter if not: 1, 167
No. Step 2 gave the term 166, but you wrote 167.
Has the pattern come around? Type its length, or Enter if not: 1,1660
No. Step 2 gave the term 166, but you wrote 1660.
Has the pattern come around? Type its length, or Enter if not: 1,166
Right. The period is 2: step 2 leaves √7055 - 83, just as step 0 did.
√7055 = [83; (1, 166)], where the part in round brackets repeats forever.

Squaring the convergents shows them closing in on 7055, from each side in turn:

  convergent         its square          exactly
  83/1               6889.000000000000   7055 - 166
  84/1               7056.000000000000   7055 + 1
  14027/167          7054.994047832478…  7055 - 166/27889
  14111/168          7055.000035430839…  7055 + 1/28224
  2356453/28055      7054.999999789094…  7055 - 166/787083025
  2370564/28223      7055.000000001255…  7055 + 1/796537729
  395870077/4713073  7054.999999999992…  7055 - 166/22213057103329
  398240641/4741296  7055.000000000000…  7055 + 1/22479887759616

Along the way: 84² - 7055 × 1² = 1, which solves Pell's equation.

Grade: 7 right out of 9 (77%), with 2 slips, 0 answers shown and 0 hints.

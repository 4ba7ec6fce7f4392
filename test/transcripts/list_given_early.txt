$ roots 23
At each step, give the term (the whole part) and then exactly what's left over.
Write √23 as sqrt(23) or just r, as in (r - 5)/9. Any equal form will do.
You can also type hint, show (for the answer), help or quit.

Step 0. Start with √23.
Term (the whole part)? 4
Right. √23 is between 4 and 5, so the term is 4.
What's left over? r-4
Right. √23 - 4 is left over.

Step 1. Flip what was left: 1/(√23 - 4) = (√23 + 4)/7
Term (the whole part)? 1
Right. (√23 + 4)/7 is between 1 and 2, so the term is 1.
What's left over? (r-3)/7
Right. (√23 - 3)/7 is left over.
So far √23 = [4; 1, …]
Has the pattern come around? Type its length, or Enter if not: 

Step 2. Flip what was left: 7/(√23 - 3) = 7(√23 + 3)/14 = (√23 + 3)/2
Term (the whole part)? 3
Right. (√23 + 3)/2 is between 3 and 4, so the term is 3.
What's left over? (r-3)/2
Right. (√23 - 3)/2 is left over.
So far √23 = [4; 1, 3, …]
Has the pattern come around? Type its length, or Enter if not: 1,2,1,8
No. Step 2 gave the term 3, but you wrote 2.
Has the pattern come around? Type its length, or Enter if not: ( 1 , 3 , 1 , 8 )
Right. The period is 4: step 4 leaves √23 - 4, just as step 0 did.
√23 = [4; (1, 3, 1, 8)], where the part in round brackets repeats forever.

Squaring the convergents shows them closing in on 23, from each side in turn:

  convergent  its square        exactly
  4/1         16.000000000000   23 - 7
  5/1         25.000000000000   23 + 2
  19/4        22.562500000000   23 - 7/16
  24/5        23.040000000000   23 + 1/25
  211/44      22.996384297520…  23 - 7/1936
  235/49      23.000832986255…  23 + 2/2401
  916/191     22.999808119294…  23 - 7/36481
  1151/240    23.000017361111…  23 + 1/57600

Along the way: 24² - 23 × 5² = 1, which solves Pell's equation.

Grade: 7 right out of 8 (87%), with 1 slip, 0 answers shown and 0 hints.

$ roots 14
At each step, give the term (the whole part) and then exactly what's left over.
Write √14 as sqrt(14) or just r, as in (r - 5)/9. Any equal form will do.
You can also type hint, show (for the answer), help or quit.

Step 0. Start with √14.
Term (the whole part)? 3
Right. √14 is between 3 and 4, so the term is 3.
What's left over? r-3
Right. √14 - 3 is left over.

Step 1. Flip what was left: 1/(√14 - 3) = (√14 + 3)/5
Term (the whole part)? 1
Right. (√14 + 3)/5 is between 1 and 2, so the term is 1.
What's left over? (r-2)/5
Right. (√14 - 2)/5 is left over.
So far √14 = [3; 1, …]
Has the pattern come around? Type its length, or Enter if not: 

Step 2. Flip what was left: 5/(√14 - 2) = 5(√14 + 2)/10 = (√14 + 2)/2
Term (the whole part)? 2
Right. (√14 + 2)/2 is between 2 and 3, so the term is 2.
What's left over? (r-2)/2
Right. (√14 - 2)/2 is left over.
So far √14 = [3; 1, 2, …]
Has the pattern come around? Type its length, or Enter if not: 

Step 3. Flip what was left: 2/(√14 - 2) = 2(√14 + 2)/10 = (√14 + 2)/5
Term (the whole part)? 1
Right. (√14 + 2)/5 is between 1 and 2, so the term is 1.
What's left over? (r-3)/5
Right. (√14 - 3)/5 is left over.
So far √14 = [3; 1, 2, 1, …]
Has the pattern come around? Type its length, or Enter if not: 

Step 4. Flip what was left: 5/(√14 - 3) = 5(√14 + 3)/5 = √14 + 3
Term (the whole part)? 6
Right. √14 + 3 is between 6 and 7, so the term is 6.
What's left over? r-3
Right. √14 - 3 is left over.
So far √14 = [3; 1, 2, 1, 6, …]
Has the pattern come around? Type its length, or Enter if not: 1, 2, 1, 6, ...
Type how many terms repeat, or list them with commas, or Enter to go on. (Not counted.)
Has the pattern come around? Type its length, or Enter if not: [3; 1, 2, 1, 6, …]
Type how many terms repeat, or list them with commas, or Enter to go on. (Not counted.)
Has the pattern come around? Type its length, or Enter if not: 1 2 1 6
Type how many terms repeat, or list them with commas, or Enter to go on. (Not counted.)
Has the pattern come around? Type its length, or Enter if not: 1,,2
Type how many terms repeat, or list them with commas, or Enter to go on. (Not counted.)
Has the pattern come around? Type its length, or Enter if not: 1, 2, 2, 6
No. Step 3 gave the term 1, but you wrote 2.
Has the pattern come around? Type its length, or Enter if not: 4
Right. The period is 4: step 4 leaves √14 - 3, just as step 0 did.
√14 = [3; (1, 2, 1, 6)], where the part in round brackets repeats forever.

Squaring the convergents shows them closing in on 14, from each side in turn:

  convergent  its square        exactly
  3/1          9.000000000000   14 - 5
  4/1         16.000000000000   14 + 2
  11/3        13.444444444444…  14 - 5/9
  15/4        14.062500000000   14 + 1/16
  101/27      13.993141289437…  14 - 5/729
  116/31      14.002081165452…  14 + 2/961
  333/89      13.999368766569…  14 - 5/7921
  449/120     14.000069444444…  14 + 1/14400

Along the way: 15² - 14 × 4² = 1, which solves Pell's equation.

Grade: 11 right out of 12 (91%), with 1 slip, 0 answers shown and 0 hints.

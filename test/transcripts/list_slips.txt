$ roots 19
At each step, give the term (the whole part) and then exactly what's left over.
Write √19 as sqrt(19) or just r, as in (r - 5)/9. Any equal form will do.
You can also type hint, show (for the answer), help or quit.

Step 0. Start with √19.
Term (the whole part)? 4
Right. √19 is between 4 and 5, so the term is 4.
What's left over? r-4
Right. √19 - 4 is left over.

Step 1. Flip what was left: 1/(√19 - 4) = (√19 + 4)/3
Term (the whole part)? 2
Right. (√19 + 4)/3 is between 2 and 3, so the term is 2.
What's left over? (r-2)/3
Right. (√19 - 2)/3 is left over.
So far √19 = [4; 2, …]
Has the pattern come around? Type its length, or Enter if not: 

Step 2. Flip what was left: 3/(√19 - 2) = 3(√19 + 2)/15 = (√19 + 2)/5
Term (the whole part)? 1
Right. (√19 + 2)/5 is between 1 and 2, so the term is 1.
What's left over? (r-3)/5
Right. (√19 - 3)/5 is left over.
So far √19 = [4; 2, 1, …]
Has the pattern come around? Type its length, or Enter if not: 

Step 3. Flip what was left: 5/(√19 - 3) = 5(√19 + 3)/10 = (√19 + 3)/2
Term (the whole part)? 3
Right. (√19 + 3)/2 is between 3 and 4, so the term is 3.
What's left over? (r-3)/2
Right. (√19 - 3)/2 is left over.
So far √19 = [4; 2, 1, 3, …]
Has the pattern come around? Type its length, or Enter if not: 

Step 4. Flip what was left: 2/(√19 - 3) = 2(√19 + 3)/10 = (√19 + 3)/5
Term (the whole part)? 1
Right. (√19 + 3)/5 is between 1 and 2, so the term is 1.
What's left over? (r-2)/5
Right. (√19 - 2)/5 is left over.
So far √19 = [4; 2, 1, 3, 1, …]
Has the pattern come around? Type its length, or Enter if not: 

Step 5. Flip what was left: 5/(√19 - 2) = 5(√19 + 2)/15 = (√19 + 2)/3
Term (the whole part)? 2
Right. (√19 + 2)/3 is between 2 and 3, so the term is 2.
What's left over? (r-4)/3
Right. (√19 - 4)/3 is left over.
So far √19 = [4; 2, 1, 3, 1, 2, …]
Has the pattern come around? Type its length, or Enter if not: 

Step 6. Flip what was left: 3/(√19 - 4) = 3(√19 + 4)/3 = √19 + 4
Term (the whole part)? 8
Right. √19 + 4 is between 8 and 9, so the term is 8.
What's left over? r-4
Right. √19 - 4 is left over.
So far √19 = [4; 2, 1, 3, 1, 2, 8, …]
Has the pattern come around? Type its length, or Enter if not: (2, 1, 2, 1, 3, 8)
No. Step 3 gave the term 3, but you wrote 2.
Has the pattern come around? Type its length, or Enter if not: [5; 2, 1, 3, 1, 2, 8]
No. Step 0 gave the term 4, but you wrote 5.
Has the pattern come around? Type its length, or Enter if not: [4; (2, 1, 3, 1, 2, 4)]
No. Step 6 gave the term 8, but you wrote 4.
Has the pattern come around? Type its length, or Enter if not: [4; (2, 1, 3, 1, 2, 8)]
Right. The period is 6: step 6 leaves √19 - 4, just as step 0 did.
√19 = [4; (2, 1, 3, 1, 2, 8)], where the part in round brackets repeats forever.

Squaring the convergents shows them closing in on 19, from each side in turn:

  convergent  its square        exactly
  4/1         16.000000000000   19 - 3
  9/2         20.250000000000   19 + 5/4
  13/3        18.777777777777…  19 - 2/9
  48/11       19.041322314049…  19 + 5/121
  61/14       18.984693877551…  19 - 3/196
  170/39      19.000657462195…  19 + 1/1521
  1421/326    18.999971771613…  19 - 3/106276
  3012/691    19.000010471620…  19 + 5/477481

Along the way: 170² - 19 × 39² = 1, which solves Pell's equation.

Grade: 15 right out of 18 (83%), with 3 slips, 0 answers shown and 0 hints.

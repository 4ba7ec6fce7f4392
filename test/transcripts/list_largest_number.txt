$ roots 999999999999999999
At each step, give the term (the whole part) and then exactly what's left over.
Write √999999999999999999 as sqrt(999999999999999999) or just r, as in (r - 5)/9. Any equal form will do.
You can also type hint, show (for the answer), help or quit.

Step 0. Start with √999999999999999999.
Term (the whole part)? 999999999
Right. √999999999999999999 is between 999999999 and 1000000000, so the term is 999999999.
What's left over? r-999999999
Right. √999999999999999999 - 999999999 is left over.

Step 1. Flip what was left: 1/(√999999999999999999 - 999999999) = (√999999999999999999 + 999999999)/1999999998
Term (the whole part)? 1
Right. (√999999999999999999 + 999999999)/1999999998 is between 1 and 2, so the term is 1.
What's left over? (r-999999999)/1999999998
Right. (√999999999999999999 - 999999999)/1999999998 is left over.
So far √999999999999999999 = [999999999; 1, …]
Has the pattern come around? Type its length, or Enter if not: 

Step 2. Flip what was left: 1999999998/(√999999999999999999 - 999999999) = 1999999998(√999999999999999999 + 999999999)/1999999998 = √999999999999999999 + 999999999
Term (the whole part)? 1999999998
Right. √999999999999999999 + 999999999 is between 1999999998 and 1999999999, so the term is 1999999998.
What's left over? r-999999999
Right. √999999999999999999 - 999999999 is left over.
So far √999999999999999999 = [999999999; 1, 1999999998, …]
Has the pattern come around? Type its length, or Enter if not: 1, 1999999999
No. Step 2 gave the term 1999999998, but you wrote 1999999999.
Has the pattern come around? Type its length, or Enter if not: [999999999; (1, 1999999998)]
Right. The period is 2: step 2 leaves √999999999999999999 - 999999999, just as step 0 did.
√999999999999999999 = [999999999; (1, 1999999998)], where the part in round brackets repeats forever.

Squaring the convergents shows them closing in on 999999999999999999, from each side in turn:

  convergent                its square                         exactly
  999999999/1                999999998000000001.000000000000   999999999999999999 - 1999999998
  1000000000/1              1000000000000000000.000000000000   999999999999999999 + 1
  1999999998999999999/1999999999   999999999999999998.999999999500…  999999999999999999 - 1999999998/3999999996000000001
  1999999999999999999/2000000000   999999999999999999.000000000000…  999999999999999999 + 1/4000000000000000000
  3999999997999999997000000001/3999999997999999999   999999999999999998.999999999999…  999999999999999999 - 1999999998/15999999983999999996000000004000000001
  3999999999999999997000000000/3999999999999999999   999999999999999999.000000000000…  999999999999999999 + 1/15999999999999999992000000000000000001
  7999999995999999992000000003000000001/7999999995999999996000000001   999999999999999998.999999999999…  999999999999999999 - 1999999998/63999999935999999952000000048000000007999999992000000001
  7999999999999999992000000000000000001/7999999999999999996000000000   999999999999999999.000000000000…  999999999999999999 + 1/63999999999999999936000000000000000016000000000000000000

Along the way: 1000000000² - 999999999999999999 × 1² = 1, which solves Pell's equation.

Grade: 7 right out of 8 (87%), with 1 slip, 0 answers shown and 0 hints.

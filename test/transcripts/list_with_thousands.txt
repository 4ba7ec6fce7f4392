$ roots 250001
At each step, give the term (the whole part) and then exactly what's left over.
Write √250001 as sqrt(250001) or just r, as in (r - 5)/9. Any equal form will do.
You can also type hint, show (for the answer), help or quit.

Step 0. Start with √250001.
Term (the whole part)? 500
Right. √250001 is between 500 and 501, so the term is 500.
What's left over? r-500
Right. √250001 - 500 is left over.

Step 1. Flip what was left: 1/(√250001 - 500) = √250001 + 500
Term (the whole part)? 1000
Right. √250001 + 500 is between 1000 and 1001, so the term is 1000.
What's left over? r-500
Right. √250001 - 500 is left over.
So far √250001 = [500; 1000, …]
Has the pattern come around? Type its length, or Enter if not: [500; 1,000]
If a comma marks thousands, leave it out. If not, put a space after it. (Not counted.)
Has the pattern come around? Type its length, or Enter if not: 1,000
If a comma marks thousands, leave it out. If not, put a space after it. (Not counted.)
Has the pattern come around? Type its length, or Enter if not: [500; 1, 000]
No. Step 1 gave the term 1000, but you wrote 1.
Has the pattern come around? Type its length, or Enter if not: [500;1000]
Right. The period is 1: step 1 leaves √250001 - 500, just as step 0 did.
√250001 = [500; (1000)], where the part in round brackets repeats forever.

Squaring the convergents shows them closing in on 250001, from each side in turn:

  convergent                its square            exactly
  500/1                     250000.000000000000   250001 - 1
  500001/1000               250001.000001000000   250001 + 1/1000000
  500001500/1000001         250000.999999999999…  250001 - 1/1000002000001
  500002000001/1000002000   250001.000000000000…  250001 + 1/1000004000004000000
  500002500002500/1000003000001  250000.999999999999…  250001 - 1/1000006000011000006000001
  500003000004500001/1000004000003000  250001.000000000000…  250001 + 1/1000008000022000024000009000000
  500003500007000003500/1000005000006000001  250000.999999999999…  250001 - 1/1000010000037000062000046000012000001
  500004000010000008000001/1000006000010000004000  250001.000000000000…  250001 + 1/1000012000056000128000148000080000016000000

Along the way: 500001² - 250001 × 1000² = 1, which solves Pell's equation.

Grade: 5 right out of 6 (83%), with 1 slip, 0 answers shown and 0 hints.

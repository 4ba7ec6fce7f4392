$ roots 5
At each step, give the term (the whole part) and then exactly what's left over.
Write √5 as sqrt(5) or just r, as in (r - 5)/9. Any equal form will do.
You can also type hint, show (for the answer), help or quit.

Step 0. Start with √5.
Term (the whole part)? 2
Right. √5 is between 2 and 3, so the term is 2.
What's left over? r-2
Right. √5 - 2 is left over.

Step 1. Flip what was left: 1/(√5 - 2) = √5 + 2
Term (the whole part)? 4
Right. √5 + 2 is between 4 and 5, so the term is 4.
What's left over? r-2
Right. √5 - 2 is left over.
So far √5 = [2; 4, …]
Has the pattern come around? Type its length, or Enter if not: 4
If you mean that the term 4 repeats, tell me how many terms that is. (Not counted.)
Has the pattern come around? Type its length, or Enter if not: 0
Type how many terms repeat, or list them with commas, or Enter to go on. (Not counted.)
Has the pattern come around? Type its length, or Enter if not: (+1)
That could be a length or a term. Type a length without brackets. (Not counted.)
Has the pattern come around? Type its length, or Enter if not: (1.0)
That could be a length or a term. Type a length without brackets. (Not counted.)
Has the pattern come around? Type its length, or Enter if not: (1+1)
The terms do repeat every 2, but they repeat sooner than that too.
Has the pattern come around? Type its length, or Enter if not: 1
Right. The period is 1: step 1 leaves √5 - 2, just as step 0 did.
√5 = [2; (4)], where the part in round brackets repeats forever.

Squaring the convergents shows them closing in on 5, from each side in turn:

  convergent   its square       exactly
  2/1          4.000000000000   5 - 1
  9/4          5.062500000000   5 + 1/16
  38/17        4.996539792387…  5 - 1/289
  161/72       5.000192901234…  5 + 1/5184
  682/305      4.999989250201…  5 - 1/93025
  2889/1292    5.000000599066…  5 + 1/1669264
  12238/5473   4.999999966615…  5 - 1/29953729
  51841/23184  5.000000001860…  5 + 1/537497856

Along the way: 9² - 5 × 4² = 1, which solves Pell's equation.

Grade: 5 right out of 6 (83%), with 1 slip, 0 answers shown and 0 hints.

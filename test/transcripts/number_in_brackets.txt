$ roots 6
At each step, give the term (the whole part) and then exactly what's left over.
Write √6 as sqrt(6) or just r, as in (r - 5)/9. Any equal form will do.
You can also type hint, show (for the answer), help or quit.

Step 0. Start with √6.
Term (the whole part)? 2
Right. √6 is between 2 and 3, so the term is 2.
What's left over? r-2
Right. √6 - 2 is left over.

Step 1. Flip what was left: 1/(√6 - 2) = (√6 + 2)/2
Term (the whole part)? 2
Right. (√6 + 2)/2 is between 2 and 3, so the term is 2.
What's left over? (r-2)/2
Right. (√6 - 2)/2 is left over.
So far √6 = [2; 2, …]
Has the pattern come around? Type its length, or Enter if not: (2)
That could be a length or a term. Type a length without brackets. (Not counted.)
Has the pattern come around? Type its length, or Enter if not: ( 2 )
That could be a length or a term. Type a length without brackets. (Not counted.)
Has the pattern come around? Type its length, or Enter if not: [2]
That could be a length or a term. Type a length without brackets. (Not counted.)
Has the pattern come around? Type its length, or Enter if not: (3)
That could be a length or a term. Type a length without brackets. (Not counted.)
Has the pattern come around? Type its length, or Enter if not: 

Step 2. Flip what was left: 2/(√6 - 2) = 2(√6 + 2)/2 = √6 + 2
Term (the whole part)? 4
Right. √6 + 2 is between 4 and 5, so the term is 4.
What's left over? r-2
Right. √6 - 2 is left over.
So far √6 = [2; 2, 4, …]
Has the pattern come around? Type its length, or Enter if not: 2
Right. The period is 2: step 2 leaves √6 - 2, just as step 0 did.
√6 = [2; (2, 4)], where the part in round brackets repeats forever.

Squaring the convergents shows them closing in on 6, from each side in turn:

  convergent  its square       exactly
  2/1         4.000000000000   6 - 2
  5/2         6.250000000000   6 + 1/4
  22/9        5.975308641975…  6 - 2/81
  49/20       6.002500000000   6 + 1/400
  218/89      5.999747506627…  6 - 2/7921
  485/198     6.000025507601…  6 + 1/39204
  2158/881    5.999997423215…  6 - 2/776161
  4801/1960   6.000000260308…  6 + 1/3841600

Along the way: 5² - 6 × 2² = 1, which solves Pell's equation.

Grade: 7 right out of 7 (100%), with 0 slips, 0 answers shown and 0 hints.

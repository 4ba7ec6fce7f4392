$ roots 41
At each step, give the term (the whole part) and then exactly what's left over.
Write √41 as sqrt(41) or just r, as in (r - 5)/9. Any equal form will do.
You can also type hint, show (for the answer), help or quit.

Step 0. Start with √41.
Term (the whole part)? 6
Right. √41 is between 6 and 7, so the term is 6.
What's left over? r-6
Right. √41 - 6 is left over.

Step 1. Flip what was left: 1/(√41 - 6) = (√41 + 6)/5
Term (the whole part)? 2
Right. (√41 + 6)/5 is between 2 and 3, so the term is 2.
What's left over? (r-4)/5
Right. (√41 - 4)/5 is left over.
So far √41 = [6; 2, …]
Has the pattern come around? Type its length, or Enter if not: no

Step 2. Flip what was left: 5/(√41 - 4) = 5(√41 + 4)/25 = (√41 + 4)/5
Term (the whole part)? 2
Right. (√41 + 4)/5 is between 2 and 3, so the term is 2.
What's left over? (r-6)/5
Right. (√41 - 6)/5 is left over.
So far √41 = [6; 2, 2, …]
Has the pattern come around? Type its length, or Enter if not: yes
Type how many terms repeat, or list them with commas, or Enter to go on.
Has the pattern come around? Type its length, or Enter if not: 1
No. Terms can mislead, so compare leftovers: step 0 left √41 - 6, but step 1 left (√41 - 4)/5.
Has the pattern come around? Type its length, or Enter if not: 4
No, that isn't the period. It's also more steps than you've done since step 0.
Has the pattern come around? Type its length, or Enter if not: not yet

Step 3. Flip what was left: 5/(√41 - 6) = 5(√41 + 6)/5 = √41 + 6
Term (the whole part)? 12
Right. √41 + 6 is between 12 and 13, so the term is 12.
What's left over? r-6
Right. √41 - 6 is left over.
So far √41 = [6; 2, 2, 12, …]
Has the pattern come around? Type its length, or Enter if not: 2
No. Step 1 gave the term 2, but step 3 gave 12.
Has the pattern come around? Type its length, or Enter if not: 6
The terms do repeat every 6, but they repeat sooner than that too.
Has the pattern come around? Type its length, or Enter if not: 
On we go, but look back: one of your leftovers has already come up again.

Step 4. Flip what was left: 1/(√41 - 6) = (√41 + 6)/5
Term (the whole part)? 2
Right. (√41 + 6)/5 is between 2 and 3, so the term is 2.
What's left over? (r-4)/5
Right. (√41 - 4)/5 is left over.
So far √41 = [6; 2, 2, 12, 2, …]
Has the pattern come around? Type its length, or Enter if not: 3
Right. The period is 3: step 3 leaves √41 - 6, just as step 0 did.
√41 = [6; (2, 2, 12)], where the part in round brackets repeats forever.

Squaring the convergents shows them closing in on 41, from each side in turn:

  convergent  its square        exactly
  6/1         36.000000000000   41 - 5
  13/2        42.250000000000   41 + 5/4
  32/5        40.960000000000   41 - 1/25
  397/62      41.001300728407…  41 + 5/3844
  826/129     40.999699537287…  41 - 5/16641
  2049/320    41.000009765625   41 + 1/102400
  25414/3969  40.999999682599…  41 - 5/15752961
  52877/8258  41.000000073319…  41 + 5/68194564

Along the way: 2049² - 41 × 320² = 1, which solves Pell's equation.

Grade: 11 right out of 15 (73%), with 4 slips, 0 answers shown and 0 hints.

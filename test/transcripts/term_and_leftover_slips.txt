$ roots 19
At each step, give the term (the whole part) and then exactly what's left over.
Write √19 as sqrt(19) or just r, as in (r - 5)/9. Any equal form will do.
You can also type hint, show (for the answer), help or quit.

Step 0. Start with √19.
Term (the whole part)? 5
Too large. √19 is below 5, as 5² is 25.
Term (the whole part)? 4
Right. √19 is between 4 and 5, so the term is 4.
What's left over? r-4
Right. √19 - 4 is left over.

Step 1. Flip what was left: 1/(√19 - 4) = (√19 + 4)/3
Term (the whole part)? 3
Too large. (√19 + 4)/3 is below 3, as √19 < 5 (5² is 25).
Term (the whole part)? 1
Too small. (√19 + 4)/3 is above 2, as √19 > 2 (2² is only 4).
Term (the whole part)? 2.79
A term is a whole number: (√19 + 4)/3 rounded down.
Term (the whole part)? 2
Right. (√19 + 4)/3 is between 2 and 3, so the term is 2.
What's left over? (r+4)/3
That's the number you started with. Take the term 2 away.
What's left over? (r+10)/3
You added the term 2. Take it away instead.
What's left over? (r+2)/3
You took 2 from the numerator, but 2 is 6/3.
What's left over? (2-r)/3
That's negative. Take the term from the number, and not the reverse.
What's left over? r-2/3
Put the numerator in brackets, or only its last part gets divided.
What's left over? (r-2)/5
I read (√19 - 2)/5. Check the denominator: taking a whole number away doesn't change it.
What's left over? (r-1)/3
I read (√19 - 1)/3. The √19 part is right, so check the number beside it.
What's left over? (r+2)/5
That's the leftover flipped. First give me (√19 + 4)/3 - 2 itself. (Not counted.)
What's left over? (r+4-2·3)/3
Right. (√19 - 2)/3 is left over.
So far √19 = [4; 2, …]
Has the pattern come around? Type its length, or Enter if not: q

Squaring the convergents shows them closing in on 19, from each side in turn:

  convergent  its square       exactly
  4/1         16.000000000000  19 - 3
  9/2         20.250000000000  19 + 5/4

Grade: 4 right out of 15 (26%), with 11 slips, 0 answers shown and 0 hints.

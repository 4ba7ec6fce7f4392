$ roots 7
At each step, give the term (the whole part) and then exactly what's left over.
Write √7 as sqrt(7) or just r, as in (r - 5)/9. Any equal form will do.
You can also type hint, show (for the answer), help or quit.

Step 0. Start with √7.
Term (the whole part)? 2
Right. √7 is between 2 and 3, so the term is 2.
What's left over? x-2
I can't read that. Write a number, or something like (sqrt(7) - 5)/9. (Not counted.)
What's left over? 1/2√7
I could read that in two ways. Add brackets or a * to say which. (Not counted.)
What's left over? r-[r]
[ ] and { } can mean a number's parts. Work those out yourself, and group with ( ). (Not counted.)
What's left over? 0.(6)
That could be a product or a recurring decimal. Use a * or a fraction. (Not counted.)
What's left over? 1/(r-r)
That divides by zero. (Not counted.)
What's left over? √5-2
I can't compare that root with √7. Write your answer using √7. (Not counted.)
What's left over? sqrt{28}/2 - 2
Right. √7 - 2 is left over.

Step 1. Flip what was left: 1/(√7 - 2) = (√7 + 2)/3
Term (the whole part)? quit

Squaring the convergents shows them closing in on 7, from each side in turn:

  convergent  its square      exactly
  2/1         4.000000000000  7 - 3

Grade: 2 right out of 2 (100%), with 0 slips, 0 answers shown and 0 hints.

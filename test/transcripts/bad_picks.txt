$ roots seven
I need a whole number that isn't negative, in plain digits, such as 7.

Pick a whole number: 1
1 is a perfect square: its root is exactly 1. Nothing is left over, so the expansion
is just [1], and never repeats. Try 2 instead.

Pick a whole number: 2
At each step, give the term (the whole part) and then exactly what's left over.
Write √2 as sqrt(2) or just r, as in (r - 5)/9. Any equal form will do.
You can also type hint, show (for the answer), help or quit.

Step 0. Start with √2.
Term (the whole part)? quit

There's nothing to grade.

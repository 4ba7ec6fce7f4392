#!/bin/sh
# Runs the built program, $PROGRAM, with the real Python, on README.md's example and at its limits.
set -eu

# Runs the tutor on the file `in`, saves what it prints in `out`, and checks its exit code.
expect_exit() {
  expected=$1
  shift
  code=0
  "$PROGRAM" "$@" < in > out 2>&1 || code=$?
  [ "$code" = "$expected" ] || { echo "$*: exit code $code, and not $expected"; tail out; exit 1; }
}

expect_text() {
  grep -qF -- "$1" out || { echo "expected '$1' in:"; tail out; exit 1; }
}

printf '%s\n' 1 'sqrt(3) - 1' 1 'r - 1/2' '(r - 1)/2' '' 2 'r - 1' 2 > in
expect_exit 0 3
expect_text 'Put the numerator in brackets'
expect_text '√3 = [1; (1, 2)]'
expect_text 'Grade: 7 right out of 8'

# The largest number, with the longest line, which hands Python a number of nearly 18,000 digits.
largest=999999999999999999
python3 -c 'print("sqrt(" + "r*" * 1995 + "r)  ")' > in
expect_exit 0 $largest
expect_text 'Too large. '

# Such lines are marked as a flip and as a convergent too.
python3 -c 'long = "r*" * 1998 + "r"; print("show", "show", long, "show", "show", "show", long, sep="\n")' > in
expect_exit 0 --by-hand $largest
expect_text 'By question: flips 0 of 2, terms 0 of 2, leftovers 0 of 2, convergents 0 of 1.'

# So are the list with the most terms, and the one with the largest term.
python3 -c 'print("show\n" * 4 + "1," * 1999 + "1", "9" * 3997 + ",1", sep="\n")' > in
expect_exit 0 $largest
expect_text "No. That fits the steps you've done"
expect_text 'No. Step 1 gave the term 1, but you wrote 99999'

# Lines as long aren't counted if they end in a mixed number, a decimal or a thousands comma.
python3 -c 'print("show", "1(" * 199 + "1+" * 1697 + "1" + ")" * 199 + "+1(1/2)",
  "r+" * 1998 + "0.5", "show\nshow\nshow", "1," * 1998 + "000", sep="\n")' > in
expect_exit 0 $largest
expect_text 'That could be a product or a mixed number.'
expect_text "That isn't exactly right."
expect_text 'If a comma marks thousands'
expect_text 'with 0 slips'

python3 -c 'print("9" * 4000)' > in
expect_exit 1 $largest
expect_text 'That line has over 4,000 bytes'

expect_exit 1 1000000000000000000
expect_text 'That number has over 18 digits'

# These periods are on either side of the limit, at 980,744 and 1,079,058 terms.
printf '%s\n' show show show show 980743 980744 > in
expect_exit 0 1000000001023
expect_text "No, that isn't the period."
expect_text 'Right. The period is 980744'

expect_exit 1 1000000000211
expect_text 'period has over 1,000,000 terms'

expect_exit 0 --help
expect_text usage

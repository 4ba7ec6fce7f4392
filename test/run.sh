#!/bin/sh
# Runs the built program, $PROGRAM, with the real Python, on one short lesson and at its limits.
set -eu

# Runs the tutor on the file `in`, saves what it prints in `out`, and checks its exit code.
expect_exit() {
  expected=$1
  shift
  code=0
  "$PROGRAM" "$@" < in > out 2>&1 || code=$?
  [ "$code" = "$expected" ] || { echo "$*: exit code $code, and not $expected"; tail out; exit 1; }
}

expect_text() {
  grep -qF -- "$1" out || { echo "expected '$1' in:"; tail out; exit 1; }
}

max_line_bytes=4000  # This counts the newline.
max_brackets=199     # No more can be open at once.

# repeated TEXT COUNT
repeated() {
  python3 -c 'import sys; print(sys.argv[1] * int(sys.argv[2]), end="")' "$1" "$2"
}

# longest_line START PIECE END prints a line that's just at the limit, by repeating its middle piece.
longest_line() {
  room=$((max_line_bytes - 1 - ${#1} - ${#3}))
  [ $((room % ${#2})) = 0 ] || { echo "'$2' can't fill the line exactly" >&2; exit 1; }
  printf '%s\n' "$1$(repeated "$2" $((room / ${#2})))$3"
}

# Asks to be shown this many answers.
show() {
  for _ in $(seq "$1"); do echo show; done
}

printf '%s\n' 1 'sqrt(3) - 1' 1 'r - 1/2' '(r - 1)/2' '' 2 'r - 1' 2 > in
expect_exit 0 3
expect_text 'Put the numerator in brackets'
expect_text '√3 = [1; (1, 2)]'
expect_text 'Grade: 7 right out of 8'

# The largest number, with the longest line, which hands Python a number of nearly 18,000 digits.
# Its spaces take the place of one more factor, so that the root comes out whole.
largest=999999999999999999
longest_line 'sqrt(' 'r*' 'r)  ' > in
expect_exit 0 $largest
expect_text 'Too large. '

# Such lines are marked as a flip and as a convergent too. Here the spaces leave an odd number of
# factors, since a rational flip isn't counted.
power=$(longest_line '' 'r*' 'r  ')
{ show 2; echo "$power"; show 3; echo "$power"; } > in
expect_exit 0 --by-hand $largest
expect_text 'By question: flips 0 of 2, terms 0 of 2, leftovers 0 of 2, convergents 0 of 1.'

# So are the list with the most terms, and the one with the largest term.
{ show 4; longest_line '' '1,' '1'; longest_line '' '9' ',1'; } > in
expect_exit 0 $largest
expect_text "No. That fits the steps you've done"
expect_text 'No. Step 1 gave the term 1, but you wrote 99999'

# Lines as long aren't counted if they end in a mixed number, a decimal or a thousands comma.
{
  show 1
  longest_line "$(repeated '1(' $max_brackets)" '1+' "1$(repeated ')' $max_brackets)+1(1/2)"
  longest_line '' 'r+' '0.5'
  show 3
  longest_line '' '1,' '000'
} > in
expect_exit 0 $largest
expect_text 'That could be a product or a mixed number.'
expect_text "That isn't exactly right."
expect_text 'If a comma marks thousands'
expect_text 'with 0 slips'

# With its newline, this is one byte too long.
echo "$(repeated 9 $max_line_bytes)" > in
expect_exit 1 $largest
expect_text 'That line has over 4,000 bytes'

expect_exit 1 1000000000000000000
expect_text 'That number has over 18 digits'

# These periods are on either side of the limit, at 980,744 and 1,079,058 terms.
printf '%s\n' show show show show 980743 980744 > in
expect_exit 0 1000000001023
expect_text "No, that isn't the period."
expect_text 'Right. The period is 980744'

expect_exit 1 1000000000211
expect_text 'period has over 1,000,000 terms'

expect_exit 0 --help
expect_text usage

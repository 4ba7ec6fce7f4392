import ./notation
import ./recurrence { Root }

fn verdict(n: recurrence.Radicand, step: Size, question: Question, typed: Str) -> Verdict<Slip> {
  judge(notation.read(typed, n), question, Expansion.of(Root.of(n)), step)
}

// Step 2 of √19 flips (√19 - 2)/3 into (√19 + 2)/5.
test "a flip is right in any terms, once no divisor has a root in it" {
  expect verdict(19, 2, :flip, each("(r+2)/5", "3(r+2)/(19-4)", "0.2r + 2/5", "√(19/25) + 0.4"))
    == :right
  expect verdict(19, 2, :flip, each("3/(r-2)", "(r+2)/√25", "3(r+2)/((r-2)(r+2))"))
    == :not_counted(:root_in_divisor)
  expect verdict(19, 2, :flip, each("1", "1.2718", "14/11", "r/r"))
    == :not_counted(:rounded_without_root)
}

test "each slip in a flip is told apart, however it's written" {
  expect verdict(19, 2, :flip, each("(r-2)/3", "5/(r+2)")) == :wrong(:not_flipped)
  expect verdict(19, 2, :flip, each("(r-2)/5", "3/(r+2)")) == :wrong(:wrong_conjugate)
  expect verdict(19, 2, :flip, each("(r+2)/15", "1/(r-2)")) == :wrong(:top_lost)
  expect verdict(19, 2, :flip, each("-(r+2)/5", "3/(2-r)")) == :wrong(:flip_negated)
  expect verdict(19, 2, :flip, "r+2/5") == :wrong(:flip_brackets_missing)
  expect verdict(19, 2, :flip, each("(r+3)/5", "3r+6/15", "1/r")) == :wrong(:wrong_flip)
}

// Step 3 of √13 flips (√13 - 2)/3 into (√13 + 2)/3.
test "the leftover itself is named before a wrong sign that gives the same number" {
  expect verdict(13, 3, :flip, "(r-2)/3") == :wrong(:not_flipped)
  expect verdict(2, 1, :flip, "r-1") == :wrong(:not_flipped)
}

// Step 1 of √7 works on (√7 + 2)/3. Its term is 1, which leaves (√7 - 1)/3.
test "a term" {
  expect verdict(7, 1, :term, each("1", "+1", "1.0", "3/3")) == :right
  expect verdict(7, 1, :term, each("2", "9".repeat(40))) == :wrong(:term_too_large)
  expect verdict(7, 1, :term, each("0", "-1")) == :wrong(:term_too_small)
  expect verdict(7, 1, :term, each("1.5", "1 + r")) == :wrong(:term_not_whole)
}

test "each slip in a leftover is told apart" {
  expect verdict(7, 1, :leftover, "(r+2)/3") == :wrong(:nothing_subtracted)
  expect verdict(7, 1, :leftover, "(r+5)/3") == :wrong(:term_added)
  expect verdict(7, 1, :leftover, "(r+1)/3") == :wrong(:term_not_scaled)
  expect verdict(7, 1, :leftover, "(1-r)/3") == :wrong(:subtracted_backward)
  expect verdict(19, 2, :leftover, "(r+3)/5") == :wrong(:sign_lost)
  expect verdict(7, 1, :leftover, "r-1/3") == :wrong(:brackets_missing)
  expect verdict(7, 1, :leftover, each("0", "3/3")) == :wrong(:root_lost)
  expect verdict(7, 1, :leftover, each("r-1", "(r-1)/2")) == :wrong(:wrong_denominator)
  expect verdict(7, 1, :leftover, "(r-2)/3") == :wrong(:wrong_numerator)
  expect verdict(7, 1, :leftover, "(r-4)/5") == :wrong(:wrong_leftover)
}

test "the denominator isn't blamed when the numerator is wrong" {
  expect verdict(7, 1, :leftover, each("2(r-1)/3", "(1-r)/2")) == :wrong(:wrong_leftover)
  expect verdict(7, 0, :leftover, "2r - 4") == :wrong(:wrong_leftover)
}

test "a decimal or a flipped leftover is neither right nor wrong" {
  expect verdict(7, 0, :leftover, each("0.6457513110645906", "2/3"))
    == :not_counted(:rounded_without_root)
  expect verdict(7, 0, :leftover, each("(r+2)/3", "1/(r-2)")) == :not_counted(:already_flipped)
  expect verdict(2, 0, :leftover, "r+1") == :not_counted(:already_flipped)
}

// Step 3 of √19 flips to (√19 + 3)/2, and leaves (√19 - 3)/2, which flips to (√19 + 3)/5.
test "with a decimal point, a flip or leftover is right if it's exact, and is never a slip" {
  expect verdict(19, 3, :flip, "r/2 + 1.5") == :right
  expect verdict(19, 3, :leftover, "r/2 - 1.5") == :right
  expect verdict(19, 3, :flip, "5.0/(r-3)") == :not_counted(:root_in_divisor)
  expect verdict(19, 3, :leftover, "0.2r + 0.6") == :not_counted(:already_flipped)

  question: Question = each(:flip, :leftover)
  expect verdict(19, 3, question, each("0.00", "1.0", "1.", "r/r + .0"))
    == :not_counted(:rounded_without_root)
  expect verdict(19, 3, question, each("r/2 - 1.49", "0.333r", "r - 3.0/2", "1.0/r"))
    == :not_counted(:rounded_with_root)
}

// The student here knows nothing of the recurrence. She only subtracts and flips.
test "a leftover is right in any terms, and wrong if it's off by a hair" (n: u16, scale: u32) {
  if n.isqrt() * n.isqrt() == n or scale == 0 { return }
  expansion = Expansion.of(Root.of(n))
  var x = "sqrt({n})"
  for step in 0..6 {
    leftover = "({x} - {expansion.term(step)})"
    expect judge(notation.read("{scale}{leftover}/{scale}", n), :leftover, expansion, step)
      == :right

    almost = notation.read("{leftover} + 1/1000000000000000000000000000000", n)
    expect judge(almost, :leftover, expansion, step) is :wrong(_)

    rounded = notation.read("{leftover} + 0.000000000000000000000000000001", n)
    expect judge(rounded, :leftover, expansion, step) == :not_counted(:rounded_with_root)
    x = "1/{leftover}"
  }
}

// √19's convergents begin 4, 9/2, 13/3 and 48/11.
test "a convergent is right in any terms, once it's one fraction" {
  expect verdict(19, 3, :convergent, each("48/11", "96 / 22", "((48)/(11))")) == :right
  expect verdict(7, 1, :convergent, each("3", "(3)", "6/2")) == :right
  expect verdict(19, 3, :convergent, each("4 + 4/11", "4+1/(2+1/(1+1/3))", "48r/(11r)"))
    == :not_counted(:not_one_fraction)
  expect verdict(19, 3, :convergent, each("4.36", "48.0/11", "11./48", "0.5r"))
    == :not_counted(:decimal_convergent)
}

// As mixed numbers and as products, these are right and wrong, wrong and right, and both wrong.
test "a convergent that may be a mixed number isn't counted, whatever its value" {
  expect verdict(19, 3, :convergent, each("4(4/11)", "3 (16/11)", "1(1/2)"))
    == :not_counted(:mixed_number)
  expect verdict(19, 3, :convergent, "4*(4/11)") == :wrong(:wrong_convergent)
}

// As a mixed number, 3(1/2) is wrong here and 1(1/2) is right. As products, it's the reverse.
test "nor is a flip or a leftover, and that's said before anything about a decimal" {
  question: Question = each(:flip, :leftover, :convergent)
  expect verdict(19, 3, question, "r/2 {each("+", "-")} {each(1, 3)}(1/2)")
    == :not_counted(:mixed_number)
  expect verdict(19, 3, question, each("0.5r - 1(1/2)", "1.0 * 4(4/11)"))
    == :not_counted(:mixed_number)
}

test "at any other question, a whole number and a bracketed fraction are a product" {
  expect verdict(19, 3, :term, "2(3/2)") == :right
  expect verdict(19, 3, :period, "4(3/2)") == :right
}

test "each slip in a convergent is told apart, however it's written" {
  expect verdict(19, 3, :convergent, each("11/48", "1/(48/11)")) == :wrong(:upside_down)
  expect verdict(19, 3, :convergent, each("13/3", "4 + 1/3")) == :wrong(:last_convergent)
  expect verdict(19, 3, :convergent, each("22/5", "(13+9)/(3+2)")) == :wrong(:term_left_out)
  expect verdict(19, 3, :convergent, each("47/11", "-48/11", "0", "48/11 + r"))
    == :wrong(:wrong_convergent)
}

// √41's convergents begin 6, 13/2 and 32/5.
test "a term is only said to be left out from step 2 on" {
  expect verdict(41, 1, :convergent, "7") == :wrong(:wrong_convergent)
  expect verdict(41, 2, :convergent, "19/3") == :wrong(:term_left_out)
}

// √13 is [3; 1, 1, 1, 1, 6, …].
test "only the shortest true period is right, at any step" {
  step = each(1, 4, 5, 12)
  expect verdict(13, step, :period, "5") == :right
  expect verdict(13, step, :period, each("1", "2", "4", "6", "9".repeat(40)))
    == :wrong(:period_false)
  expect verdict(13, step, :period, each("10", "5".repeat(40))) == :wrong(:period_not_shortest)
}

test "what isn't a length isn't marked as one" {
  expect verdict(13, 5, :period, each("0", "-5", "2.5", "r")) == :not_counted(:not_a_count)
  expect verdict(5, 1, :period, "4") == :not_counted(:term_for_length)
}

// √6 is [2; 2, 4, 2, 4, …].
test "brackets leave only the period uncounted, and only around one number" {
  expect verdict(6, 1, :period, each("(2)", "[2]", "(3)", "(0)")) == :not_counted(:length_or_term)
  expect verdict(6, 1, :period, each("2", "(1 + 1)")) == :right
  expect verdict(6, 1, :term, each("(2)", "[2]")) == :right
}

import ./recurrence { Root }

fn expand(n: recurrence.Radicand) -> Expansion { Expansion.of(Root.of(n)) }

test "a heading shows how the root leaves the denominator" {
  expect Step.of(expand(7), 0).heading() == "Step 0. Start with √7."
  expect Step.of(expand(7), 1).heading() == "Step 1. Flip what was left: 1/(√7 - 2) = (√7 + 2)/3"
  expect Step.of(expand(7), 2).heading()
    == "Step 2. Flip what was left: 3/(√7 - 1) = 3(√7 + 1)/6 = (√7 + 1)/2"
}

test "every equation in a heading is true" (n: u16, number: u8) {
  if n.isqrt() * n.isqrt() == n { return }
  (_, some(equation)) =
    Step.of(expand(n), Int(number) + 1).heading().cut(':') else panic("it has a colon")
  for side in equation.split('=') {
    expect notation.read(side, n).value
      == notation.read("1/({Step.of(expand(n), number).leftover()})", n).value
  }
}

test "a wrong term is refuted by squaring" {
  seven = expand(7)
  step = Step.of(seven, 1)
  expect step.explain(:term_too_large, Surd.of(2, 0, 1))
    == "Too large. (√7 + 2)/3 is below 2, as √7 < 4 (4² is 16)."

  expect step.explain(:term_too_small, Surd.of(0, 0, 1))
    == "Too small. (√7 + 2)/3 is above 1, as √7 > 1 (1² is only 1)."

  expect step.explain(:term_too_small, Surd.of(-2, 0, 1))
    == "Too small. (√7 + 2)/3 is above -1, as √7 is positive."

  expect Step.of(seven, 0).explain(:term_too_large, Surd.of(3, 0, 1))
    == "Too large. √7 is below 3, as 3² is 9."
}

test "a wrong leftover is shown as it was read" {
  expect Step.of(expand(7), 1).explain(:wrong_numerator, Surd.of(-4, 2, 6))
    == "I read (√7 - 2)/3. The √7 part is right, so check the number beside it."
}

// √13 is [3; 1, 1, 1, 1, 6, …].
test "a false period is refuted from the student's own work" {
  one = Surd.of(1, 0, 1)
  expect Step.of(expand(13), 5).explain(:period_false, one)
    == "No. Step 4 gave the term 1, but step 5 gave 6."

  expect Step.of(expand(13), 4).explain(:period_false, one)
    == "No. Terms can mislead, so compare leftovers: step 0 left √13 - 3, but step 1 left (√13 - 1)/4."

  expect Step.of(expand(13), 2).explain(:period_false, Surd.of(3, 0, 1)).contains("more steps")
}

test "the middle of a long period is left out" {
  expect not conclusion(expand(991)).contains("more")
  expect conclusion(expand(1_000_000_007)).contains(", …12312 more…, ")
}

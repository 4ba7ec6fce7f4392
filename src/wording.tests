import ./recurrence { Root }

fn step_of(n: recurrence.Radicand, number: Size) -> Step {
  Step.of(Expansion.of(Root.of(n)), number)
}

test "a heading shows how the root leaves the denominator" {
  expect step_of(7, 0).heading() == "Step 0. Start with √7."
  expect step_of(7, 1).heading() == "Step 1. Flip what was left: 1/(√7 - 2) = (√7 + 2)/3"
  expect step_of(7, 2).heading()
    == "Step 2. Flip what was left: 3/(√7 - 1) = 3(√7 + 1)/6 = (√7 + 1)/2"
}

test "every equation in a heading is true" (n: u16, number: u8) {
  if n.isqrt() * n.isqrt() == n { return }
  (_, some(equation)) = step_of(n, Int(number) + 1).heading().cut(':') else panic("it has a colon")
  for side in equation.split('=') {
    expect notation.read(side, n) == notation.read("1/({step_of(n, number).leftover()})", n)
  }
}

test "a wrong term is refuted by squaring" {
  step = step_of(7, 1)
  expect step.explain(:term_too_large, Surd.of(2, 0, 1))
    == "Too large. (√7 + 2)/3 is below 2, as √7 < 4 (4² is 16)."

  expect step.explain(:term_too_small, Surd.of(0, 0, 1))
    == "Too small. (√7 + 2)/3 is above 1, as √7 > 1 (1² is only 1)."

  expect step.explain(:term_too_small, Surd.of(-2, 0, 1))
    == "Too small. (√7 + 2)/3 is above -1, as √7 > -5."
}

test "a wrong leftover is shown as it was read" {
  expect step_of(7, 1).explain(:wrong_numerator, Surd.of(-4, 2, 6))
    == "I read (√7 - 2)/3. The √7 part is right, so check the number beside it."
}

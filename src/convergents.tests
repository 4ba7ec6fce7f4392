fn first_of(n: recurrence.Radicand, count: Size) -> List<Convergent> {
  first(Expansion.of(Root.of(n)), count)
}

test "the report for √7" {
  expect report(first_of(7, 5), 7) == """
    Squaring the convergents shows them closing in on 7, from each side in turn:

      convergent  its square       exactly
      2/1         4.000000000000   7 - 3
      3/1         9.000000000000   7 + 2
      5/2         6.250000000000   7 - 3/4
      8/3         7.111111111111…  7 + 1/9
      37/14       6.984693877551…  7 - 3/196

    Along the way: 8² - 7 × 3² = 1, which solves Pell's equation.
    """
}

test "Fermat's challenge, and a solution that's too large for 64 bits" {
  expect report(first_of(61, 22), 61).contains("1766319049² - 61 × 226153980² = 1")
  expect report(first_of(991, 60), 991).contains("379516400906811930638014896080² - 991 × ")
}

test "each square is closer than the last, and on the other side" (n: u32) {
  if n.isqrt() * n.isqrt() == n { return }
  convergents = first_of(n, 30)
  for at in 1..30 {
    last = convergents[at - 1]
    next = convergents[at]
    expect next.gap.sign() == -last.gap.sign()
    expect next.gap.abs().mul(last.bottom.pow(2)).compare(last.gap.abs().mul(next.bottom.pow(2)))
      < 0
  }
}

test "a step's convergent is the one that the table gives it" (n: u32, step: u8) {
  if n.isqrt() * n.isqrt() == n { return }
  ratio = at_step(Expansion.of(Root.of(n)), step)
  row = first_of(n, Int(step) + 1).get(step)
  expect row == if ratio.is_too_large() { none } else { Convergent.of(ratio, n) }
}

test "they stop at the last that isn't too large" {
  convergents = first_of(2, 5000)
  last = convergents[convergents.size - 1].top
  next = last.mul_int(2).add(convergents[convergents.size - 2].top)
  expect last.decimal().size == max_digits and next.decimal().size == max_digits + 1
}

test "the decimal points line up" {
  expect report(first_of(13, 2), 13)
    .contains("3/1          9.000000000000  13 - 4\n  4/1         16.0")
}

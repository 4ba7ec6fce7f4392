part of recurrence

// The step after a reduced quotient is reduced too, and its division leaves no remainder.
proof fn stays_reduced(root: Root, x: Quotient, term: Int, offset: Int, denominator: Int) {
  require is_reduced(x, root), term == (root.floor + x.offset) / x.denominator
  require offset == term * x.denominator - x.offset
  require denominator == (root.n - offset * offset) / x.denominator
  claim 0 < offset <= root.floor
  claim denominator * x.denominator == root.n - offset * offset
  claim root.floor - offset < denominator <= root.floor + offset
  claim (root.n - offset * offset) % denominator == 0

  floor = root.floor
  prove floor - offset < x.denominator <= floor + offset

  // The textbook's other formula for the denominator shows that the division is exact.
  previous = (root.n - x.offset * x.offset) / x.denominator
  exact = previous + term * (x.offset - offset)
  prove root.n - offset * offset == exact * x.denominator

  // The two denominators multiply to (√n - offset)(√n + offset). The old one lies between those
  // factors, so the new one does too.
  product_grows(denominator, x.denominator, floor - offset, floor + offset)

  // The same goes for its lower bound.
  product_grows(floor + 1 + offset, floor + 1 - offset, denominator, x.denominator)
}

// A whole number is below x just when it's at most x's whole part.
pub proof fn compare_with_term(k: Int, term: Int, x: Quotient, n: Int) {
  require is_whole_part(term, x, n)
  claim is_below_root(k * x.denominator - x.offset, n) == (k <= term)
}

part of recurrence

// The step after a reduced quotient is reduced too, and its division leaves no remainder.
proof fn stays_reduced(root: Root, x: Quotient, term: Int, offset: Int, denominator: Int) {
  require is_reduced(x, root), term == (root.floor + x.offset) / x.denominator
  require offset == term * x.denominator - x.offset
  require denominator == (root.n - offset * offset) / x.denominator
  claim 0 < offset <= root.floor
  claim denominator * x.denominator == root.n - offset * offset
  claim root.floor - offset < denominator <= root.floor + offset
  claim (root.n - offset * offset) % denominator == 0

  floor = root.floor
  prove term >= 1
  prove floor - offset < x.denominator <= floor + offset
  prove 0 < offset <= floor
  prove offset * offset <= floor * floor

  previous = (root.n - x.offset * x.offset) / x.denominator
  exact = previous + term * (x.offset - offset)
  prove root.n - offset * offset == exact * x.denominator
  division_is_unique(root.n - offset * offset, x.denominator, exact, 0)

  // The two denominators multiply to (√n - offset)(√n + offset). The old one lies between those
  // factors, so the new one does too.
  product_grows(denominator, x.denominator, floor - offset, floor + offset)
  product_grows(floor + 1 + offset, floor + 1 - offset, denominator, x.denominator)
  prove floor - offset < denominator <= floor + offset
  division_is_unique(root.n - offset * offset, denominator, x.denominator, 0)
}

part of surd

// (a + b√n)(a - b√n) is the norm, so the conjugate over the norm is the reciprocal.
proof fn conjugate_flips(x: Value, flipped: Value, n: Int, norm: Int) {
  (a, b, p) = (x.whole, x.roots, x.denominator)
  (c, d, q) = (flipped.whole, flipped.roots, flipped.denominator)

  require norm == a * a - b * b * n, norm != 0
  require flipped.equals(Value { whole: a * p, roots: -(b * p), denominator: norm })

  claim x.times(flipped, n).is_integer(1)

  big.multiply_both_sides(a, c * norm, a * p * q)
  big.multiply_both_sides(b * n, d * norm, -(b * p) * q)
  big.multiply_both_sides(p * q, norm, a * a - b * b * n)
  cancel(norm, a * c + b * d * n, p * q)

  big.multiply_both_sides(b, c * norm, a * p * q)
  big.multiply_both_sides(a, d * norm, -(b * p) * q)
  cancel(norm, a * d + b * c, 0)
}

pub proof fn cancel(factor: Int, a: Int, b: Int) {
  require factor != 0, factor * a == factor * b
  claim a == b
}

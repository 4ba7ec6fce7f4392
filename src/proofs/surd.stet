part of surd

// (a + b√n)(a - b√n) is the norm, so the conjugate over the norm is the reciprocal.
proof fn conjugate_flips(x: Value, flipped: Value, n: Int, norm: Int) {
  (a, b, p) = (x.whole, x.roots, x.denominator)

  require norm == a * a - b * b * n, norm != 0
  require flipped.equals(Value { whole: a * p, roots: -(b * p), denominator: norm })

  claim x.times(flipped, n).is_integer(1)
}

pub proof fn cancel(factor: Int, a: Int, b: Int) {
  require factor != 0, factor * a == factor * b
  claim a == b
}

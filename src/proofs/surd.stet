part of surd

// (a + b√n)(a - b√n) is the norm, so the conjugate over the norm is the reciprocal.
proof fn conjugate_flips(x: Value, flipped: Value, n: Int, norm: Int) {
  (a, b, p) = (x.whole, x.roots, x.denominator)

  require norm == a * a - b * b * n, norm != 0
  require flipped.equals(Value { whole: a * p, roots: -(b * p), denominator: norm })

  claim x.times(flipped, n).is_integer(1)
}

// Nothing but (√n + offset)/bottom is 1 over (√n - offset)/top.
pub proof fn reciprocal_is_unique(x: Value, n: Int, offset: Int, bottom: Int, top: Int) {
  require top > 0, bottom > 0, n - offset * offset == top * bottom
  claim x.equals(Value { whole: offset, roots: 1, denominator: bottom })
    == x.times(Value { whole: -offset, roots: 1, denominator: top }, n).is_integer(1)
}

pub proof fn cancel(factor: Int, a: Int, b: Int) {
  require factor != 0, factor * a == factor * b
  claim a == b
}

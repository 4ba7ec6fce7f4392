part of square_root

// √(p/q) = √(pq)/q
proof fn rational_root(x: Value, square: Value, n: Int, root: Int) {
  (p, q) = (square.whole, square.denominator)

  require square.roots == 0, q > 0, root >= 0, root * root == p * q, x.denominator > 0
  require x.equals(Value { whole: root, roots: 0, denominator: q })

  claim is_root_of(x, square, n)

  squares_agree(x.whole * q, root * x.denominator)
  big.multiply_both_sides(x.denominator * x.denominator, root * root, p * q)
}

// √(p/q) = √(pqn)/(qn) × √n
proof fn multiple_root(x: Value, square: Value, n: Int, root: Int) {
  (p, q) = (square.whole, square.denominator)

  require square.roots == 0, q > 0, n > 0, root >= 0, root * root == p * q * n, x.denominator > 0
  require x.equals(Value { whole: 0, roots: root, denominator: q * n })

  claim is_root_of(x, square, n)

  surd.cancel(q * n, x.roots * x.roots * n * q, p * x.denominator * x.denominator)
}

proof fn squares_agree(a: Int, b: Int) {
  require a == b
  claim a * a == b * b
}

// If p/q has a root of either kind, then pq or pqn is the square of a fraction.
proof fn every_root_is_found(square: Value, n: Int) {
  (p, q) = (square.whole, square.denominator)

  require q > 0

  claim every x: Value {
    if n > 0 and (x.whole == 0 or x.roots == 0) and is_root_of(x, square, n) {
      square.roots == 0 and p >= 0 and (has_rational_root(p * q) or has_rational_root(p * q * n))
    }
  } by {
    root_is_found(x, square, n)
  }
}

proof fn root_is_found(x: Value, square: Value, n: Int) {
  (p, q, d) = (square.whole, square.denominator, x.denominator)

  require q > 0, n > 0, x.whole == 0 or x.roots == 0, is_root_of(x, square, n)

  claim square.roots == 0 and p >= 0
  claim has_rational_root(p * q) or has_rational_root(p * q * n)

  prove d * d > 0
  if x.roots == 0 {
    big.multiply_both_sides(q, x.whole * x.whole * q, p * d * d)
    is_rational_root(Value { whole: x.whole * q, roots: 0, denominator: d }, p * q)
  } else {
    big.multiply_both_sides(q * n, x.roots * x.roots * n * q, p * d * d)
    is_rational_root(Value { whole: x.roots * q * n, roots: 0, denominator: d }, p * q * n)
  }
}

proof fn is_rational_root(x: Value, k: Int) {
  require x.denominator != 0, x.whole * x.whole == k * x.denominator * x.denominator
  claim has_rational_root(k)
}

proof fn no_rational_root(k: Int, floor: Int) {
  require floor >= 0, isqrt.is_floor_root(floor, k), floor * floor != k
  claim not has_rational_root(k)

  prove every x: Value {
    x.denominator == 0 or x.whole * x.whole != k * x.denominator * x.denominator
  } by {
    isqrt.root_is_irrational(k, floor, x.whole, x.denominator)
  }
}

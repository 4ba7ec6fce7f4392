// Exact square roots, for the root signs in an answer.
part proofs/square_root

import big { Integer }
import ./isqrt
import ./surd { Surd, Value }

// The root is neither rational nor a rational multiple of the lesson's.
pub data UnrelatedRoot {}

spec fn is_root_of(x: Value, square: Value, n: Int) -> Bool {
  x.denominator > 0 and x.whole >= 0 and x.roots >= 0 and x.times(x, n).equals(square)
}

// Takes a root that's rational, or a rational multiple of √n as √28 is of √7.
pub fn of(square: Surd, n: Int) -> Surd {
  claim if succeeds and n > 0 { is_root_of(result.value(), square.value(), n) }

  // No root of either kind is refused.
  claim if fails UnrelatedRoot(_) and n > 0 {
    every x: Value {
      if x.whole == 0 or x.roots == 0 { not is_root_of(x, square.value(), n) }
    }
  }

  proof every_root_is_found(square.value(), n)
  zero = Integer.from_int(0)
  if not square.is_rational() or square.whole.compare(zero) < 0 { fail UnrelatedRoot {} }

  // √(p/q) = √(pq)/q = √(pqn)/(qn) × √n
  product = square.whole.mul(square.denominator)
  if exact_root(product) is some(root) {
    rational = Surd.reduced(root, zero, square.denominator)
    proof rational_root(rational.value(), square.value(), n, root.value())
    return rational
  }

  root = exact_root(product.mul_int(n)) else fail UnrelatedRoot {}
  multiple = Surd.reduced(zero, root, square.denominator.mul_int(n))
  proof if n > 0 {
    multiple_root(multiple.value(), square.value(), n, root.value())
  }

  multiple
}

// Whether k is the square of some fraction.
spec fn has_rational_root(k: Int) -> Bool {
  any x: Value {
    x.denominator != 0 and x.whole * x.whole == k * x.denominator * x.denominator
  }
}

fn exact_root(square: Integer) -> Integer? {
  claim if succeeds and result is some(found) {
    found.value() >= 0 and found.value() * found.value() == square.value()
  }

  claim if succeeds and result is none and square.value() >= 0 {
    not has_rational_root(square.value())
  }

  root = isqrt.floor_root(square.magnitude).to_integer()
  if root.mul(root).compare(square) == 0 { return root }
  proof if square.value() >= 0 { no_rational_root(square.value(), root.value()) }
  none
}

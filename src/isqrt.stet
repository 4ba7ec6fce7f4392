// The integer square root. Python's math.isqrt supplies it, through isqrt.py, and nothing is known
// about that answer until it's confirmed here.
import big
import glue

pub port Python {
  isqrt(n: big.Nat) readonly -> big.Nat fails glue.LibraryError
}

pub table RootError | message: Str {
  no_answer         | "Python couldn't work out a square root."
  wrong_answer      | "Python's square root was wrong when I squared it, so I can't go on."
}

// Returns the square root of n, rounded down.
pub fn floor_root(n: big.Nat) -> big.Nat {
  claim if succeeds { is_floor_root(result.value(), n.value()) }

  root = Python.isqrt(n) catch _ { fail RootError.no_answer }
  if not confirms(root, n) { fail RootError.wrong_answer }
  root
}

pub spec fn is_floor_root(root: Int, n: Int) -> Bool { root * root <= n < (root + 1) * (root + 1) }

// **A root that isn't whole isn't a fraction either.** If it were top/bottom, multiplying both by
// the root's fractional part would give a fraction with a smaller bottom, and so on forever.
pub proof fn root_is_irrational(n: Int, floor: Int, top: Int, bottom: Int) {
  require floor >= 0, is_floor_root(floor, n), floor * floor != n
  claim top * top != n * bottom * bottom or bottom == 0
  decreases max(bottom, -bottom)

  p = max(top, -top)
  q = max(bottom, -bottom)
  if q > 0 and p * p == n * q * q {
    mul_monotonic(floor * floor + 1, n, q * q)
    (smaller_top, smaller_bottom) = (n * q - floor * p, p - floor * q)

    // p/q is between floor and floor + 1, so the new bottom is smaller, and the ratio is still √n.
    prove 0 < smaller_bottom < q
      and smaller_top * smaller_top == n * smaller_bottom * smaller_bottom
    root_is_irrational(n, floor, smaller_top, smaller_bottom)
  }
}

fn confirms(root: big.Nat, n: big.Nat) -> Bool {
  claim result == is_floor_root(root.value(), n.value())

  next = root.add(big.Nat.from_u64(1))
  root.mul(root).compare(n) <= 0 and n.compare(next.mul(next)) < 0
}

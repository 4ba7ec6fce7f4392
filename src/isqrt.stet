// The integer square root. Python's math.isqrt supplies it, through isqrt.py, and nothing is known
// about that answer until it's confirmed here.
import big
import glue

pub port Python {
  isqrt(n: big.Nat) readonly -> big.Nat fails glue.LibraryError
}

pub table RootError | message: Str {
  no_answer         | "Python couldn't work out a square root."
  wrong_answer      | "Python's square root was wrong when I squared it, so I can't go on."
}

// Returns the square root of n, rounded down.
pub fn floor_root(n: big.Nat) -> big.Nat {
  claim if succeeds { is_floor_root(result.value(), n.value()) }

  root = Python.isqrt(n) catch _ { fail RootError.no_answer }
  if not confirms(root, n) { fail RootError.wrong_answer }
  root
}

pub spec fn is_floor_root(root: Int, n: Int) -> Bool { root * root <= n < (root + 1) * (root + 1) }

fn confirms(root: big.Nat, n: big.Nat) -> Bool {
  claim result == is_floor_root(root.value(), n.value())

  next = root.add(big.Nat.from_u64(1))
  root.mul(root).compare(n) <= 0 and n.compare(next.mul(next)) < 0
}

fn nat(n: u64) -> big.Nat { big.Nat.from_u64(n) }

test "Python's root agrees with Stet's own" (n: u64) { expect floor_root(nat(n)) == nat(n.isqrt()) }

test "the root is exact on both sides of a square that no float can hold" {
  root = nat(10).pow(each(9, 40, 2000)).add(nat(1))
  square = root.mul(root)
  below = square.checked_sub(nat(1)) else panic("the square is positive")
  expect floor_root(square) == root
  expect floor_root(below).add(nat(1)) == root
}

test "a root that's too small or too large is refused" {
  Python.isqrt.answer_next(nat(each(0, 6, 8, u64.max_value())))
  expect floor_root(nat(each(49, 63))) fails :wrong_answer
}

type BrokenPython {}

BrokenPython is Python {
  fn isqrt(self, _n: big.Nat) -> big.Nat { fail glue.LibraryError { message: "MemoryError" } }
}

test "an exception in Python is reported" with Python = BrokenPython {} {
  expect floor_root(nat(7)) fails :no_answer
}

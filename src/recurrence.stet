// One step of the continued fraction of √n, in whole numbers only.
part proofs/recurrence

import big
import ./isqrt { is_floor_root }

// With at most 18 digits, every product in a step fits in an Int.
pub const max_digits = 18
pub type Radicand = Int where 0 <= it < 1_000_000_000_000_000_000

// √n, for an n that isn't a perfect square.
pub type Root { pub readonly n: Radicand, pub readonly floor: Int }
  claim 1 <= @floor < 1_000_000_000
  claim @floor * @floor < @n < (@floor + 1) * (@floor + 1)

pub data PerfectSquare { root: Int }

pub fn Root.of(n: Radicand) -> Root {
  claim if succeeds { result.n == n }
  claim if fails PerfectSquare(square) { square.root * square.root == n }

  exact = isqrt.floor_root(big.Nat.from_u64(u64(n))).to_integer()
  floor = exact.to_int() else panic("a root is no larger than its square")
  if floor * floor == n { fail PerfectSquare { root: floor } }
  Root { n, floor }
}

// The number (√n + offset) / denominator. Textbooks call it a complete quotient, (√n + P) / Q.
pub data Quotient { offset: Int, denominator: Int }

// √n itself, where every expansion starts.
pub const start = Quotient { offset: 0, denominator: 1 }

// Whether m < √n, decided by squaring.
pub spec fn is_below_root(m: Int, n: Int) -> Bool { m < 0 or m * m < n }

// Whether term < x < term + 1.
pub spec fn is_whole_part(term: Int, x: Quotient, n: Int) -> Bool {
  x.denominator > 0
    and is_below_root(term * x.denominator - x.offset, n)
    and not is_below_root((term + 1) * x.denominator - x.offset, n)
}

// Whether (x - term) × next = 1. Multiplied out, the √n parts cancel and the rest is 1.
pub spec fn is_flipped_leftover(next: Quotient, x: Quotient, term: Int, n: Int) -> Bool {
  left = x.offset - term * x.denominator
  left + next.offset == 0 and n + left * next.offset == x.denominator * next.denominator
}

// Whether x is above 1 and its conjugate is between -1 and 0, as it is at every step but the first.
pub spec fn is_reduced(x: Quotient, root: Root) -> Bool {
  0 < x.offset <= root.floor
    and root.floor - x.offset < x.denominator <= root.floor + x.offset
    and (root.n - x.offset * x.offset) % x.denominator == 0
}

pub fn Root.term(self, x: Quotient) -> Int {
  proved require x == start or is_reduced(x, self)
  claim is_whole_part(result, x, @n)
  claim 1 <= result <= 2 * @floor

  (@floor + x.offset) / x.denominator
}

// Takes the term away from x, and flips what's left over.
pub fn Root.next(self, x: Quotient) -> Quotient {
  proved require x == start or is_reduced(x, self)
  claim is_flipped_leftover(result, x, @term(x), @n)
  claim is_reduced(result, self)

  offset = @term(x) * x.denominator - x.offset
  denominator = (@n - offset * offset) / x.denominator
  proof if x != start { stays_reduced(self, x, @term(x), offset, denominator) }
  Quotient { offset, denominator }
}

// Exact arithmetic on numbers of the form (whole + roots × √n) / denominator, of any size. A lesson
// has just one n, which isn't a perfect square, so the operations that need it are given it.
import big { Integer }

pub type Surd {
  pub readonly whole: Integer,
  pub readonly roots: Integer,
  pub readonly denominator: Integer,
}
  claim @denominator.value() > 0

// Whether this is (whole + roots × √n) / denominator. Since √n is irrational, both parts have to
// agree.
pub spec fn Surd.has_value(self, whole: Int, roots: Int, denominator: Int) -> Bool {
  @whole.value() * denominator == whole * @denominator.value()
    and @roots.value() * denominator == roots * @denominator.value()
}

pub fn Surd.equals(self, whole: Int, roots: Int, denominator: Int) -> Bool {
  claim result == @has_value(whole, roots, denominator)

  @whole.mul_int(denominator).compare(@denominator.mul_int(whole)) == 0
    and @roots.mul_int(denominator).compare(@denominator.mul_int(roots)) == 0
}

pub fn Surd.of(whole: Int, roots: Int, denominator: Int) -> Surd {
  Surd.reduced(Integer.from_int(whole), Integer.from_int(roots), Integer.from_int(denominator))
}

// Puts a number in lowest terms, which keeps a long calculation's numbers small.
pub fn Surd.reduced(whole: Integer, roots: Integer, denominator: Integer) -> Surd {
  require not denominator.is_zero()

  divisor = whole.magnitude.gcd(roots.magnitude).gcd(denominator.magnitude)
  common = Integer.from_sign_and_magnitude(denominator.negative, divisor)
  Surd {
    whole: divide_exactly(whole, common),
    roots: divide_exactly(roots, common),
    denominator: divide_exactly(denominator, common),
  }
}

fn divide_exactly(n: Integer, divisor: Integer) -> Integer {
  claim result.value() * divisor.value() == n.value()

  division = n.div_rem_floor(divisor) else panic("a common divisor isn't 0")
  if not division.remainder.is_zero() { panic("a common divisor leaves no remainder") }
  division.quotient
}

pub fn Surd.is_rational(self) -> Bool { @roots.is_zero() }

pub fn Surd.is_whole(self) -> Bool { @is_rational() and @denominator.to_int() == 1 }

pub fn Surd.neg(self) -> Surd {
  Surd { whole: @whole.neg(), roots: @roots.neg(), denominator: @denominator }
}

pub fn Surd.add(self, other: Surd) -> Surd {
  Surd.reduced(
    @whole.mul(other.denominator).add(other.whole.mul(@denominator)),
    @roots.mul(other.denominator).add(other.roots.mul(@denominator)),
    @denominator.mul(other.denominator),
  )
}

pub fn Surd.mul(self, other: Surd, n: Int) -> Surd {
  Surd.reduced(
    @whole.mul(other.whole).add(@roots.mul(other.roots).mul_int(n)),
    @whole.mul(other.roots).add(@roots.mul(other.whole)),
    @denominator.mul(other.denominator),
  )
}

// Returns 1 over this number, or none if it's 0.
pub fn Surd.flipped(self, n: Int) -> Surd? {
  norm = @whole.mul(@whole).sub(@roots.mul(@roots).mul_int(n))
  if norm.is_zero() { return none }
  Surd.reduced(@whole.mul(@denominator), @roots.mul(@denominator).neg(), norm)
}

// Writes the number as a textbook would, as in (√7 - 1)/3.
pub fn Surd.text(self, n: Int) -> Text {
  count = @roots.abs()
  root = if count.to_int() == 1 { "√{n}" } else { "{count}√{n}" }
  top = if @roots.is_zero() {
    "{@whole}"
  } else if @whole.is_zero() {
    if @roots.negative { "-{root}" } else { root }
  } else if @roots.negative {
    "{@whole} - {root}"
  } else if @whole.negative {
    "{root} - {@whole.abs()}"
  } else {
    "{root} + {@whole}"
  }

  if @denominator.to_int() == 1 { return top }
  if @roots.is_zero() or @whole.is_zero() { return "{top}/{@denominator}" }
  "({top})/{@denominator}"
}

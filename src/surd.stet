// Exact arithmetic on numbers of the form (whole + roots × √n) / denominator, of any size. A lesson
// has just one n, which isn't a perfect square, so the operations that need it are given it.
part proofs/surd

import big { Integer }
import ./isqrt
import ./recurrence { Root }

pub type Surd {
  pub readonly whole: Integer,
  pub readonly roots: Integer,
  pub readonly denominator: Integer,
}
  claim @denominator.value() > 0

// The number (whole + roots × √n) / denominator, in any terms. Claims do their arithmetic on these.
pub spec data Value { whole: Int, roots: Int, denominator: Int }

// Since √n is irrational, both parts have to agree.
pub spec fn Value.equals(self, other: Value) -> Bool {
  @whole * other.denominator == other.whole * @denominator
    and @roots * other.denominator == other.roots * @denominator
}

pub spec fn Value.plus(self, other: Value) -> Value {
  Value {
    whole: @whole * other.denominator + other.whole * @denominator,
    roots: @roots * other.denominator + other.roots * @denominator,
    denominator: @denominator * other.denominator,
  }
}

pub spec fn Value.times(self, other: Value, n: Int) -> Value {
  Value {
    whole: @whole * other.whole + @roots * other.roots * n,
    roots: @whole * other.roots + @roots * other.whole,
    denominator: @denominator * other.denominator,
  }
}

pub spec fn Value.of_integer(k: Int) -> Value { Value { whole: k, roots: 0, denominator: 1 } }

pub spec fn Value.is_integer(self, k: Int) -> Bool { @roots == 0 and @whole == k * @denominator }

pub spec fn Value.is_ratio(self, top: Int, bottom: Int) -> Bool {
  @equals(Value { whole: top, roots: 0, denominator: bottom })
}

pub spec fn Value.is_whole(self) -> Bool {
  @roots == 0 and @denominator != 0 and @whole % @denominator == 0
}

// The number that this is, if it's whole.
pub spec fn Value.integer(self) -> Int {
  if @is_whole() { @whole / @denominator } else { 0 }
}

// **Those are the rules of ordinary arithmetic.** Put any whole number in place of √n, and they add
// and multiply the fractions that result.
pub proof fn rules_are_ordinary(x: Value, y: Value, root: Int) {
  x_top = x.whole + x.roots * root
  y_top = y.whole + y.roots * root
  sum = x.plus(y)
  product = x.times(y, root * root)
  claim sum.whole + sum.roots * root == x_top * y.denominator + y_top * x.denominator
  claim product.whole + product.roots * root == x_top * y_top
  claim sum.denominator == product.denominator == x.denominator * y.denominator
}

pub spec fn Surd.value(self) -> Value {
  Value { whole: @whole.value(), roots: @roots.value(), denominator: @denominator.value() }
}

pub spec fn Surd.has_value(self, whole: Int, roots: Int, denominator: Int) -> Bool {
  @value().equals(Value { whole, roots, denominator })
}

pub fn Surd.equals(self, whole: Int, roots: Int, denominator: Int) -> Bool {
  claim result == @has_value(whole, roots, denominator)

  @whole.mul_int(denominator).compare(@denominator.mul_int(whole)) == 0
    and @roots.mul_int(denominator).compare(@denominator.mul_int(roots)) == 0
}

pub fn Surd.is_ratio(self, top: Integer, bottom: Integer) -> Bool {
  require not bottom.is_zero()
  claim result == @has_value(top.value(), 0, bottom.value())

  @is_rational() and @whole.mul(bottom).compare(@denominator.mul(top)) == 0
}

pub fn Surd.of(whole: Int, roots: Int, denominator: Int) -> Surd {
  claim result.has_value(whole, roots, denominator)

  Surd.reduced(Integer.from_int(whole), Integer.from_int(roots), Integer.from_int(denominator))
}

// Puts a number in lowest terms, which keeps a long calculation's numbers small.
pub fn Surd.reduced(whole: Integer, roots: Integer, denominator: Integer) -> Surd {
  require not denominator.is_zero()
  claim result.has_value(whole.value(), roots.value(), denominator.value())

  divisor = whole.magnitude.gcd(roots.magnitude).gcd(denominator.magnitude)
  common = Integer.from_sign_and_magnitude(denominator.negative, divisor)
  Surd {
    whole: divide_exactly(whole, common),
    roots: divide_exactly(roots, common),
    denominator: divide_exactly(denominator, common),
  }
}

fn divide_exactly(n: Integer, divisor: Integer) -> Integer {
  claim result.value() * divisor.value() == n.value()

  division = n.div_rem_floor(divisor) else panic("a common divisor isn't 0")
  if not division.remainder.is_zero() { panic("a common divisor leaves no remainder") }
  division.quotient
}

pub fn Surd.is_rational(self) -> Bool {
  claim result == (@roots.value() == 0)

  @roots.is_zero()
}

// This divides, so that no verdict depends on a number being in lowest terms. Those are only
// tested, as the gcd that finds them is.
pub fn Surd.to_whole(self) -> Integer? {
  claim if result is some(k) {
    @value().is_integer(k.value()) and k.value() == @value().integer()
  }

  claim (result is not none) == @value().is_whole()

  if not @is_rational() { return none }
  division = @whole.div_rem_floor(@denominator) else panic("a denominator is positive")
  if division.remainder.is_zero() { division.quotient } else { none }
}

pub fn Surd.neg(self) -> Surd {
  claim @value().plus(result.value()).is_integer(0)

  Surd { whole: @whole.neg(), roots: @roots.neg(), denominator: @denominator }
}

pub fn Surd.add(self, other: Surd) -> Surd {
  claim result.value().equals(@value().plus(other.value()))

  Surd.reduced(
    @whole.mul(other.denominator).add(other.whole.mul(@denominator)),
    @roots.mul(other.denominator).add(other.roots.mul(@denominator)),
    @denominator.mul(other.denominator),
  )
}

pub fn Surd.mul(self, other: Surd, n: Int) -> Surd {
  claim result.value().equals(@value().times(other.value(), n))

  Surd.reduced(
    @whole.mul(other.whole).add(@roots.mul(other.roots).mul_int(n)),
    @whole.mul(other.roots).add(@roots.mul(other.whole)),
    @denominator.mul(other.denominator),
  )
}

// Returns 1 over this number, or none if it's 0.
pub fn Surd.flipped(self, n: Int) -> Surd? {
  claim if result is some(inverse) { @value().times(inverse.value(), n).is_integer(1) }
  claim every root: Root {
    if root.n == n { (result is none) == @value().is_integer(0) }
  }

  prove every root: Root {
    if root.n == n and @whole.value() * @whole.value() == n * @roots.value() * @roots.value() {
      @roots.value() == 0
    }
  } by {
    isqrt.root_is_irrational(n, root.floor, @whole.value(), @roots.value())
  }

  norm = @whole.mul(@whole).sub(@roots.mul(@roots).mul_int(n))
  if norm.is_zero() { return none }
  flipped = Surd.reduced(@whole.mul(@denominator), @roots.mul(@denominator).neg(), norm)
  proof conjugate_flips(@value(), flipped.value(), n, norm.value())
  flipped
}

// Writes the number as a textbook would, as in (√7 - 1)/3.
pub fn Surd.text(self, n: Int) -> Text {
  count = @roots.abs()
  root = if count.to_int() == 1 { "√{n}" } else { "{count}√{n}" }
  top = if @roots.is_zero() {
    "{@whole}"
  } else if @whole.is_zero() {
    if @roots.negative { "-{root}" } else { root }
  } else if @roots.negative {
    "{@whole} - {root}"
  } else if @whole.negative {
    "{root} - {@whole.abs()}"
  } else {
    "{root} + {@whole}"
  }

  if @denominator.to_int() == 1 { return top }
  if @roots.is_zero() or @whole.is_zero() { return "{top}/{@denominator}" }
  "({top})/{@denominator}"
}

// The fractions that come from cutting the expansion short, and how close their squares come to n.
import big { Integer }
import ./expansion { Expansion, true_term }
import ./recurrence { Root }

// The longest numerator that the tutor prints.
pub const max_digits = 1000

const too_large = Integer.from_int(10).pow(max_digits)
const places = 12
const widest_column = 24

// The square of top/bottom is n + gap/bottom².
pub data Convergent { top: Integer, bottom: Integer, gap: Integer }

// The numerator and the denominator that the first `count` terms come to.
pub spec fn fraction(root: Root, count: Int) -> (Int, Int) {
  if count < 0 { return (0, 1) }
  if count == 0 { return (1, 0) }
  term = true_term(root, count - 1)
  last = fraction(root, count - 1)
  earlier = fraction(root, count - 2)
  (term * last.0 + earlier.0, term * last.1 + earlier.1)
}

// What the terms of steps `from` up to `count` come to, worked out from the last one back.
pub spec fn folded(root: Root, from: Int, count: Int) -> (Int, Int) {
  decreases count - from

  if from >= count { return (1, 0) }
  (top, bottom) = folded(root, from + 1, count)

  // This is the term, plus 1 over top/bottom.
  (true_term(root, from) * top + bottom, top)
}

// **The recurrence gives what the terms come to.**
pub proof fn terms_come_to_fraction(root: Root, count: Int) {
  require count >= 0
  claim fraction(root, count) == folded(root, 0, count)

  meet_in_middle(root, count, count)
}

proof fn meet_in_middle(root: Root, at: Int, count: Int) {
  (last, earlier, rest) = (fraction(root, at), fraction(root, at - 1), folded(root, at, count))

  require 0 <= at <= count

  claim folded(root, 0, count).0 == last.0 * rest.0 + earlier.0 * rest.1
  claim folded(root, 0, count).1 == last.1 * rest.0 + earlier.1 * rest.1

  decreases at

  if at > 0 { meet_in_middle(root, at - 1, count) }
}

pub spec fn Convergent.is_exact(self, root: Root, count: Int) -> Bool {
  (@top.value(), @bottom.value()) == fraction(root, count)
    and @top.value() * @top.value() == root.n * @bottom.value() * @bottom.value() + @gap.value()
}

// Whether the numerator that the first `count` terms come to has more than max_digits digits.
pub spec fn is_too_large(root: Root, count: Int) -> Bool {
  fraction(root, count).0 >= big.power(10, max_digits)
}

pub data Fraction { top: Integer, bottom: Integer }

pub spec fn Fraction.parts(self) -> (Int, Int) { (@top.value(), @bottom.value()) }

pub fn Fraction.is_too_large(self) -> Bool {
  claim result == (@top.value() >= big.power(10, max_digits))

  @top.compare(too_large) >= 0
}

// Two convergents in a row, which with one more term give the next.
pub data Pair { last: Fraction, earlier: Fraction }

pub spec fn Pair.is_before(self, root: Root, step: Int) -> Bool {
  @last.parts() == fraction(root, step) and @earlier.parts() == fraction(root, step - 1)
}

// Returns the convergents of the two steps before this one. Before step 0 they're 1/0 and 0/1.
pub fn Pair.before(expansion: Expansion, step: Size) -> Pair {
  claim result.is_before(expansion.root, step)

  var pair = Pair {
    last: Fraction { top: Integer.from_int(1), bottom: Integer.from_int(0) },
    earlier: Fraction { top: Integer.from_int(0), bottom: Integer.from_int(1) },
  }

  for done in 0..step {
    invariant pair.is_before(expansion.root, done)

    pair.advance(expansion.term(done))
  }

  pair
}

pub fn Pair.next(self, term: Int) -> Fraction {
  claim result.top.value() == term * @last.top.value() + @earlier.top.value()
  claim result.bottom.value() == term * @last.bottom.value() + @earlier.bottom.value()

  Fraction {
    top: @last.top.mul_int(term).add(@earlier.top),
    bottom: @last.bottom.mul_int(term).add(@earlier.bottom),
  }
}

fn Pair.advance(edit self, term: Int) {
  next = @next(term)
  @earlier = replace(edit @last, next)
}

// Returns what the terms from step 0 to this step come to.
pub fn at_step(expansion: Expansion, step: Size) -> Fraction {
  claim result.parts() == fraction(expansion.root, step + 1)

  Pair.before(expansion, step).next(expansion.term(step))
}

pub fn Convergent.of(ratio: Fraction, n: Int) -> Convergent {
  (top, bottom) = (ratio.top, ratio.bottom)
  Convergent { top, bottom, gap: top.mul(top).sub(bottom.mul(bottom).mul_int(n)) }
}

// Returns the first `count` convergents, or fewer if they grow too large.
pub fn first(expansion: Expansion, count: Size) -> List<Convergent> {
  claim every at, convergent in result { convergent.is_exact(expansion.root, at + 1) }

  // It stops short just where the next one is too large, and nowhere else.
  claim result.size <= count
  claim result.size == count or is_too_large(expansion.root, result.size + 1)
  claim every at in 0..result.size { not is_too_large(expansion.root, at + 1) }

  var pair = Pair.before(expansion, 0), convergents = List<Convergent>()
  for step in 0..count {
    invariant convergents.size == step and pair.is_before(expansion.root, step)

    pair.advance(expansion.term(step))
    if pair.last.is_too_large() { break }
    convergents.push(Convergent.of(pair.last, expansion.root.n))
  }

  convergents
}

// Sets out each convergent with its square, and points to a solution of Pell's equation.
pub fn report(convergents: [Convergent], n: Int) -> Text {
  ratios = ["convergent"] + convergents.map(each => "{each.top}/{each.bottom}")
  decimals = ["its square"] + align_points(convergents.map(each => each.decimal_square()))
  squares = ["exactly"] + convergents.map(each => each.square(n))
  ratio_width = min(width(ratios), widest_column)
  decimal_width = width(decimals)

  var text = "Squaring the convergents shows them closing in on {n}, from each side in turn:\n"
  for at, ratio in ratios {
    text.add(
      "\n  {ratio.pad_end(ratio_width)}  {decimals[at].pad_end(decimal_width)}  {squares[at]}"
    )
  }

  if convergents.first_where(each => each.gap.to_int() == 1) is some(pell) {
    text.add(
      "\n\nAlong the way: {pell.top}² - {n} × {pell.bottom}² = 1, which solves Pell's equation."
    )
  }

  text
}

fn width(column: [Text]) -> Int { column.map(cell => cell.char_count()).max() else 0 }

fn align_points(decimals: [Text]) -> List<Text> {
  point = decimals.map(decimal => decimal.find_or_end('.')).max() else 0
  decimals.map(decimal => " ".repeat(point - decimal.find_or_end('.')) + decimal)
}

fn Convergent.square(self, n: Int) -> Text {
  sign = if @gap.negative { "-" } else { "+" }
  if @bottom.to_int() == 1 { return "{n} {sign} {@gap.abs()}" }
  "{n} {sign} {@gap.abs()}/{@bottom.mul(@bottom)}"
}

// The digits are cut off and not rounded, so that each one is true.
fn Convergent.decimal_square(self) -> Text {
  scaled = @top.mul(@top).mul_int(10.pow(places))
  division = scaled.div_rem_floor(@bottom.mul(@bottom)) else panic("a denominator isn't 0")
  digits = division.quotient.decimal()
  point = digits.size - places
  "{digits[..point]}.{digits[point..]}{if division.remainder.is_zero() { "" } else { "…" }}"
}

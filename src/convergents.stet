// The fractions that come from cutting the expansion short, and how close their squares come to n.
import big { Integer }
import ./expansion { Expansion, true_term }
import ./recurrence { Root }

// The longest numerator that the tutor prints.
pub const max_digits = 1000

const places = 12
const widest_column = 24

// The square of top/bottom is n + gap/bottom².
pub data Convergent { top: Integer, bottom: Integer, gap: Integer }

// The numerator and the denominator that the first `count` terms come to.
pub spec fn fraction(root: Root, count: Int) -> (Int, Int) {
  if count < 0 { return (0, 1) }
  if count == 0 { return (1, 0) }
  term = true_term(root, count - 1)
  last = fraction(root, count - 1)
  earlier = fraction(root, count - 2)
  (term * last.0 + earlier.0, term * last.1 + earlier.1)
}

pub spec fn Convergent.is_exact(self, root: Root, count: Int) -> Bool {
  (@top.value(), @bottom.value()) == fraction(root, count)
    and @top.value() * @top.value() == root.n * @bottom.value() * @bottom.value() + @gap.value()
}

// Whether the numerator that the first `count` terms come to has more than max_digits digits.
pub spec fn is_too_large(root: Root, count: Int) -> Bool {
  fraction(root, count).0 >= big.power(10, max_digits)
}

// Returns the first `count` convergents, or fewer if they grow too large.
pub fn first(expansion: Expansion, count: Size) -> List<Convergent> {
  claim every at, convergent in result { convergent.is_exact(expansion.root, at + 1) }

  // It stops short just where the next one is too large, and nowhere else.
  claim result.size <= count
  claim result.size == count or is_too_large(expansion.root, result.size + 1)
  claim every at in 0..result.size { not is_too_large(expansion.root, at + 1) }

  too_large = Integer.from_int(10).pow(max_digits)
  var top = Integer.from_int(1), earlier_top = Integer.from_int(0)
  var bottom = Integer.from_int(0), earlier_bottom = Integer.from_int(1)
  var convergents = List<Convergent>()
  for step in 0..count {
    invariant convergents.size == step
    invariant (top.value(), bottom.value()) == fraction(expansion.root, step)
    invariant (earlier_top.value(), earlier_bottom.value()) == fraction(expansion.root, step - 1)
    invariant every at, convergent in convergents { convergent.is_exact(expansion.root, at + 1) }

    term = expansion.term(step)
    earlier_top = replace(edit top, top.mul_int(term).add(earlier_top))
    earlier_bottom = replace(edit bottom, bottom.mul_int(term).add(earlier_bottom))
    if top.compare(too_large) >= 0 { break }

    gap = top.mul(top).sub(bottom.mul(bottom).mul_int(expansion.root.n))
    convergents.push(Convergent { top, bottom, gap })
  }

  convergents
}

// Sets out each convergent with its square, and points to a solution of Pell's equation.
pub fn report(convergents: [Convergent], n: Int) -> Text {
  ratios = ["convergent"] + convergents.map(each => "{each.top}/{each.bottom}")
  decimals = ["its square"] + align_points(convergents.map(each => each.decimal_square()))
  squares = ["exactly"] + convergents.map(each => each.square(n))
  ratio_width = min(width(ratios), widest_column)
  decimal_width = width(decimals)

  var text = "Squaring the convergents shows them closing in on {n}, from each side in turn:\n"
  for at, ratio in ratios {
    text.add(
      "\n  {ratio.pad_end(ratio_width)}  {decimals[at].pad_end(decimal_width)}  {squares[at]}"
    )
  }

  if convergents.first_where(each => each.gap.to_int() == 1) is some(pell) {
    text.add(
      "\n\nAlong the way: {pell.top}² - {n} × {pell.bottom}² = 1, which solves Pell's equation."
    )
  }

  text
}

fn width(column: [Text]) -> Int { column.map(cell => cell.char_count()).max() else 0 }

fn align_points(decimals: [Text]) -> List<Text> {
  point = decimals.map(decimal => decimal.find_or_end('.')).max() else 0
  decimals.map(decimal => " ".repeat(point - decimal.find_or_end('.')) + decimal)
}

fn Convergent.square(self, n: Int) -> Text {
  sign = if @gap.negative { "-" } else { "+" }
  if @bottom.to_int() == 1 { return "{n} {sign} {@gap.abs()}" }
  "{n} {sign} {@gap.abs()}/{@bottom.mul(@bottom)}"
}

// The digits are cut off and not rounded, so that each one is true.
fn Convergent.decimal_square(self) -> Text {
  scaled = @top.mul(@top).mul_int(10.pow(places))
  division = scaled.div_rem_floor(@bottom.mul(@bottom)) else panic("a denominator isn't 0")
  digits = division.quotient.decimal()
  point = digits.size - places
  "{digits[..point]}.{digits[point..]}{if division.remainder.is_zero() { "" } else { "…" }}"
}

// Reads what a student types, such as (sqrt(7) - 1)/3, and works out its exact value. It refuses
// whatever has two readings, since a wrong guess would mark a correct answer wrong.
import big { Integer }
import scan
import ./isqrt
import ./surd { Surd }

pub type Unreadable = syntax | ambiguous | divides_by_zero | unrelated_root | too_deep

const digits = ascii_set("0123456789")
const letters = ascii_set_where(c => c is 'a'..='z')

// Other ways to type a symbol, each with the spelling that the parser knows.
const spellings: List<(Text, Text)> = [
  ("√", " sqrt "),
  ("−", "-"),
  ("–", "-"),
  ("×", "*"),
  ("·", "*"),
  ("÷", "/"),
  ("\u{a0}", " "),
  ("[", "("),
  ("]", ")"),
  ("\{", "("),
  ("}", ")"),
]

// Returns the value of an expression, in a lesson about √n.
pub fn read(typed: Str, n: Int) -> Surd {
  var text = typed.lower_ascii()
  for (from, to) in spellings { text = text.replace(from, to) }

  var parser = Parser { input: scan.new(text), n }
  value = parser.sum() catch TooDeep(_) { fail Unreadable.too_deep }
  if parser.input.skip_to_token() is not none { fail Unreadable.syntax }
  value
}

type Parser { input: scan.Scanner, n: Int }

fn Parser.sum(edit self) -> Surd {
  var value = @product()
  while @input.skip_to_token() is some('+' | '-') { value = value.add(@product()) }
  value
}

fn Parser.product(edit self) -> Surd {
  var value = @signed()
  loop {
    if @input.eat_token("/") {
      reciprocal = @signed().flipped(@n) else fail Unreadable.divides_by_zero

      // People write 1/2√3 both for √3/2 and for 1/(2√3).
      if @is_at_unmarked_factor() { fail Unreadable.ambiguous }
      value = value.mul(reciprocal, @n)
    } else if @input.eat_token("*") or @is_at_unmarked_factor() {
      value = value.mul(@signed(), @n)
    } else {
      return value
    }
  }
}

// Whether a factor follows with no * before it, as in 2√3. A number can't, since 1 1/2 isn't 1/2.
fn Parser.is_at_unmarked_factor(edit self) -> Bool {
  @input.skip_to_token() is some('(' | 'a'..='z')
}

fn Parser.signed(edit self) -> Surd {
  var is_negative = false
  loop {
    if @input.eat_token("-") {
      is_negative = not is_negative
    } else if not @input.eat_token("+") {
      value = @atom()
      return if is_negative { value.neg() } else { value }
    }
  }
}

fn Parser.atom(edit self) -> Surd {
  max_depth 200

  if @input.eat_token("(") {
    value = @sum()
    if not @input.eat_token(")") { fail Unreadable.syntax }
    return value
  }

  match @input.eat_word(letters) {
    "" => @number()
    "sqrt" | "root" => square_root(@atom(), @n)
    // r(7) may mean √7, or the lesson's root times 7.
    "r" if @input.skip_to_token() == '(' => fail Unreadable.ambiguous
    "r" => Surd.of(0, 1, 1)
    else => fail Unreadable.syntax
  }
}

fn Parser.number(edit self) -> Surd {
  whole = @input.eat_while(digits)
  fraction = if @input.eat(".") { @input.eat_while(digits) } else { "" }
  all = whole + fraction
  top = Integer.parse_decimal(all, all.size) else fail Unreadable.syntax
  Surd.reduced(top, Integer.from_int(0), Integer.from_int(10).pow(fraction.size))
}

// Takes a root that's rational, or a rational multiple of √n as √28 is of √7.
fn square_root(square: Surd, n: Int) -> Surd {
  if not square.is_rational() or square.whole.negative { fail Unreadable.unrelated_root }

  // √(p/q) = √(pq)/q = √(pqn)/(qn) × √n
  product = square.whole.mul(square.denominator)
  zero = Integer.from_int(0)
  if exact_root(product) is some(root) { return Surd.reduced(root, zero, square.denominator) }
  root = exact_root(product.mul_int(n)) else fail Unreadable.unrelated_root
  Surd.reduced(zero, root, square.denominator.mul_int(n))
}

fn exact_root(square: Integer) -> Integer? {
  root = isqrt.floor_root(square.magnitude).to_integer()
  if root.mul(root) == square { root } else { none }
}

// Reads what a student types, such as (sqrt(7) - 1)/3, and works out its exact value. It refuses
// whatever has two readings, since a wrong guess would mark a correct answer wrong.
import big { Integer, Nat }
import scan
import ./shape { Shape, may_be_mixed_number }
import ./square_root { UnrelatedRoot }
import ./surd { Surd }
import ./symbols { digits, respelled }

pub type Unreadable =
  | syntax
  | ambiguous
  | ambiguous_brackets
  | ambiguous_decimal
  | divides_by_zero
  | unrelated_root
  | too_deep

// What was typed: its value, and the facts about how it's written that some questions care about.
pub data Answer {
  value: Surd,
  has_root_in_divisor: Bool,
  has_decimal_point: Bool,
  may_be_mixed_number: Bool,        // It has a whole number and then a bracketed fraction.
  is_one_fraction: Bool,            // It's a whole number, or one over another.
  is_one_number_in_brackets: Bool,  // It's one whole number with only brackets around it.
}

const letters = ascii_set_where(c => c is 'a'..='z')

// Reads an expression, in a lesson about √n.
pub fn read(typed: Str, n: Int) -> Answer {
  text = respelled(typed)
  var parser = Parser { input: scan.new(text), n }
  Expression { value, shape } = parser.sum() catch TooDeep(_) { fail Unreadable.too_deep }
  if parser.input.skip_to_token() is not none { fail Unreadable.syntax }
  is_one_number_in_brackets = shape.is_one_number_in_brackets() and value.to_whole() is not none
  Answer {
    value,
    has_root_in_divisor: parser.has_root_in_divisor,
    has_decimal_point: parser.has_decimal_point,
    may_be_mixed_number: parser.may_be_mixed_number,
    is_one_fraction: shape.is_one_fraction(),
    is_one_number_in_brackets,
  }
}

// An answer, or any part of one.
type Expression { value: Surd, shape: Shape = Shape {} }

// Its flags are for what counts wherever it stands in an answer. Each is set as that's read.
type Parser {
  input: scan.Scanner,
  n: Int,
  roots_read: Size = 0,
  has_root_in_divisor: Bool = false,
  has_decimal_point: Bool = false,
  may_be_mixed_number: Bool = false,
}

fn Parser.sum(edit self) -> Expression {
  var sum = @product()
  while @input.skip_to_token() is some('+' | '-') {
    sum = Expression { value: sum.value.add(@product().value) }
  }

  sum
}

fn Parser.product(edit self) -> Expression {
  var product = @unmarked_product()
  loop {
    if @input.eat_token("/") or @input.eat_token("÷") {
      divisor = @divisor()
      reciprocal = divisor.value.flipped(@n) else fail Unreadable.divides_by_zero

      // People write 1/2√3 both for √3/2 and for 1/(2√3).
      if @is_at_unmarked_factor() { fail Unreadable.ambiguous }

      // A slash in a divisor often marks a fraction, so 1 / 2/3 may be 3/2 as well as 1/6.
      if @input.skip_to_token() == '/' { fail Unreadable.ambiguous }
      product = Expression {
        value: product.value.mul(reciprocal, @n),
        shape: product.shape.over(divisor.shape),
      }
    } else if @input.eat_token("*") {
      product = Expression { value: product.value.mul(@unmarked_product().value, @n) }
    } else {
      return product
    }
  }
}

// Reads one factor, or several with no * between them, as in 2√3.
fn Parser.unmarked_product(edit self) -> Expression {
  var product = @signed()
  while @is_at_unmarked_factor() {
    factor = @atom()
    if may_be_mixed_number(product.shape, factor.shape) { @may_be_mixed_number = true }
    product = Expression { value: product.value.mul(factor.value, @n) }
  }

  product
}

// Whether a factor follows with no * before it. A number can't, since 1 1/2 isn't 1/2.
fn Parser.is_at_unmarked_factor(edit self) -> Bool {
  @input.skip_to_token() is some('(' | '[' | '{' | 'a'..='z')
}

fn Parser.divisor(edit self) -> Expression {
  roots_before = @roots_read
  divisor = @signed()
  if @roots_read > roots_before { @has_root_in_divisor = true }
  divisor
}

fn Parser.signed(edit self) -> Expression {
  var pluses = 0, minuses = 0
  while @input.skip_to_token() is some('+' | '-') {
    if @input.eat("+") { pluses += 1 }
    if @input.eat("-") { minuses += 1 }
  }

  Expression { value, shape } = @atom()
  Expression {
    value: if minuses % 2 == 1 { value.neg() } else { value },
    shape: shape.after_signs(pluses, minuses),
  }
}

fn Parser.atom(edit self) -> Expression {
  max_depth 200

  if @input.eat_token("(") {
    Expression { value, shape } = @sum_until(")")
    return Expression { value, shape: shape.in_round_brackets() }
  }

  // [x] may be x or its whole part, and those agree only for a whole number.
  if @input.eat_token("[") {
    Expression { value, shape } = @sum_until("]")
    if value.to_whole() is none { fail Unreadable.ambiguous_brackets }
    return Expression { value, shape: shape.in_square_brackets() }
  }

  // {x} may be x or its fractional part.
  if @input.eat_token("\{") {
    _ = @sum_until("}")
    fail Unreadable.ambiguous_brackets
  }

  word = @input.eat_word(letters)
  if word.is_empty() { @number() } else { Expression { value: @root(word) } }
}

// Reads the rest of a root that begins with this word.
fn Parser.root(edit self, word: Str) -> Surd {
  @roots_read += 1
  match word {
    "sqrt" | "root" => square_root.of(@radicand().value, @n) catch UnrelatedRoot(_) {
      fail Unreadable.unrelated_root
    }
    // r(7) may mean √7, or the lesson's root times 7.
    "r" if @input.skip_to_token() is some('(' | '[' | '{') => fail Unreadable.ambiguous
    "r" => Surd.of(0, 1, 1)
    else => fail Unreadable.syntax
  }
}

fn Parser.sum_until(edit self, close: Str) -> Expression {
  sum = @sum()
  if not @input.eat_token(close) { fail Unreadable.syntax }
  sum
}

// Brackets of any shape only group after a root sign, as in sqrt{7}.
fn Parser.radicand(edit self) -> Expression {
  if @input.eat_token("[") { return @sum_until("]") }
  if @input.eat_token("\{") { return @sum_until("}") }
  @atom()
}

fn Parser.number(edit self) -> Expression {
  whole = @input.eat_while(digits)
  has_point = @input.eat(".")
  fraction = @input.eat_while(digits)
  if has_point { @has_decimal_point = true }

  // 0.1(6) may be a product, or the recurring decimal 0.1666….
  if has_point and @is_at_bracketed_digits() { fail Unreadable.ambiguous_decimal }
  value = decimal_value(whole + fraction, fraction.size) else fail Unreadable.syntax
  Expression { value, shape: Shape { kind: if has_point { :decimal } else { :digits } } }
}

fn Parser.is_at_bracketed_digits(self) -> Bool {
  var ahead = scan.new(@input.rest)
  (ahead.eat_token("(") or ahead.eat_token("["))
    and not ahead.eat_word(digits).is_empty()
    and ahead.skip_to_token() is some(')' | ']')
}

// Returns the number that has these digits, with the last `places` of them after its point.
fn decimal_value(all: Str, places: Size) -> Surd? {
  claim if result is some(x) {
    x.has_value(value_of_digits(all, 10), 0, big.power(10, places))
  }

  claim (result is not none) == (all.size > 0 and every c in all.bytes { '0' <= c <= '9' })

  top = try Nat.parse_decimal(all, all.size)
  Surd.reduced(top.to_integer(), Integer.from_int(0), Integer.from_int(10).pow(places))
}

// Reads what a student types, such as (sqrt(7) - 1)/3, and works out its exact value. It refuses
// whatever has two readings, since a wrong guess would mark a correct answer wrong.
import big { Integer, Nat }
import scan
import ./square_root { UnrelatedRoot }
import ./surd { Surd }
import ./symbols { digits, respelled }

pub type Unreadable =
  | syntax
  | ambiguous
  | ambiguous_brackets
  | ambiguous_decimal
  | divides_by_zero
  | unrelated_root
  | too_deep

// What was typed: its value, and the facts about how it's written that some questions care about.
pub data Answer {
  value: Surd,
  has_root_in_divisor: Bool,
  has_decimal_point: Bool,
  is_one_fraction: Bool,      // It's a whole number, or one over another.
  may_be_mixed_number: Bool,  // It has a whole number and then a bracketed fraction, as in 4(4/11).
  // It's one whole number with only brackets around it, as in (2).
  is_one_number_in_brackets: Bool,
}

const brackets_and_spaces = ascii_set_where(c => c is '(' | ')' | '[' | ']' or c.is_space())
const letters = ascii_set_where(c => c is 'a'..='z')

// Reads an expression, in a lesson about √n.
pub fn read(typed: Str, n: Int) -> Answer {
  text = respelled(typed)
  var parser = Parser { input: scan.new(text), n }
  value = parser.sum() catch TooDeep(_) { fail Unreadable.too_deep }
  if parser.input.skip_to_token() is not none { fail Unreadable.syntax }
  Answer {
    value,
    has_root_in_divisor: parser.has_root_in_divisor,
    has_decimal_point: text.contains("."),
    is_one_fraction: is_one_fraction(text),
    may_be_mixed_number: parser.may_be_mixed_number,
    is_one_number_in_brackets: value.to_whole() is not none and is_one_number_in_brackets(text),
  }
}

// The text has been parsed, so its brackets match.
fn is_one_number_in_brackets(text: Str) -> Bool {
  bare = text.trim_chars(brackets_and_spaces)
  bare != text.trim() and bare.trim_prefix("+").trim().bytes.all(c => c.is_digit() or c == '.')
}

// This only matters for text that parses, so with no other symbols in it, its brackets can only
// enclose. They turn into spaces, so that the product 2(3) isn't taken for 23.
fn is_one_fraction(text: Str) -> Bool {
  bare = text.replace("(", " ").replace(")", " ").replace("÷", "/")
  bare.count("/") <= 1 and bare.split('/').all(part => part.trim().bytes.all(c => c.is_digit()))
}

type Parser {
  input: scan.Scanner,
  n: Int,
  roots_read: Size = 0,
  has_root_in_divisor: Bool = false,
  may_be_mixed_number: Bool = false,
}

fn Parser.sum(edit self) -> Surd {
  var value = @product()
  while @input.skip_to_token() is some('+' | '-') { value = value.add(@product()) }
  value
}

fn Parser.product(edit self) -> Surd {
  var value = @signed()
  loop {
    if @input.eat_token("/") or @input.eat_token("÷") {
      reciprocal = @divisor().flipped(@n) else fail Unreadable.divides_by_zero

      // People write 1/2√3 both for √3/2 and for 1/(2√3).
      if @is_at_unmarked_factor() { fail Unreadable.ambiguous }

      // A slash in a divisor often marks a fraction, so 1 / 2/3 may be 3/2 as well as 1/6.
      if @input.skip_to_token() == '/' { fail Unreadable.ambiguous }
      value = value.mul(reciprocal, @n)
    } else if @input.eat_token("*") or @is_at_unmarked_factor() {
      value = value.mul(@signed(), @n)
    } else {
      return value
    }
  }
}

fn Parser.divisor(edit self) -> Surd {
  roots_before = @roots_read
  value = @signed()
  if @roots_read > roots_before { @has_root_in_divisor = true }
  value
}

// Whether a factor follows with no * before it, as in 2√3. A number can't, since 1 1/2 isn't 1/2.
fn Parser.is_at_unmarked_factor(edit self) -> Bool {
  @input.skip_to_token() is some('(' | '[' | '{' | 'a'..='z')
}

fn Parser.signed(edit self) -> Surd {
  var is_negative = false
  loop {
    if @input.eat_token("-") {
      is_negative = not is_negative
    } else if not @input.eat_token("+") {
      // The number just after a root sign isn't read here, so √19(1/2) is only a product.
      if @is_at_mixed_number() { @may_be_mixed_number = true }
      value = @atom()
      return if is_negative { value.neg() } else { value }
    }
  }
}

fn Parser.is_at_mixed_number(self) -> Bool {
  var ahead = scan.new(@input.rest)
  if ahead.eat_word(digits).is_empty() { return false }
  group = leading_group(ahead.rest.trim_start()) else return false
  fraction = group.replace("[", "(").replace("]", ")")
  (fraction.contains("/") or fraction.contains("÷")) and is_one_fraction(fraction)
}

// If the text starts with a round or square bracket, returns it as far as the one that closes that.
fn leading_group(text: Str) -> Str? {
  var depth = 0
  for at, c in text.bytes {
    if c is '(' | '[' { depth += 1 }
    if depth == 0 { return none }
    if c is ')' | ']' { depth -= 1 }
    if depth == 0 { return text[..at + 1] }
  }

  none
}

fn Parser.atom(edit self) -> Surd {
  max_depth 200

  if @input.eat_token("(") { return @sum_until(")") }

  // [x] may be x or its whole part, and those agree only for a whole number.
  if @input.eat_token("[") {
    value = @sum_until("]")
    if value.to_whole() is none { fail Unreadable.ambiguous_brackets }
    return value
  }

  // {x} may be x or its fractional part.
  if @input.eat_token("\{") {
    _ = @sum_until("}")
    fail Unreadable.ambiguous_brackets
  }

  word = @input.eat_word(letters)
  if word.is_empty() { return @number() }

  @roots_read += 1
  match word {
    "sqrt" | "root" => square_root.of(@radicand(), @n) catch UnrelatedRoot(_) {
      fail Unreadable.unrelated_root
    }
    // r(7) may mean √7, or the lesson's root times 7.
    "r" if @input.skip_to_token() is some('(' | '[' | '{') => fail Unreadable.ambiguous
    "r" => Surd.of(0, 1, 1)
    else => fail Unreadable.syntax
  }
}

fn Parser.sum_until(edit self, close: Str) -> Surd {
  value = @sum()
  if not @input.eat_token(close) { fail Unreadable.syntax }
  value
}

// Brackets of any shape only group after a root sign, as in sqrt{7}.
fn Parser.radicand(edit self) -> Surd {
  if @input.eat_token("[") { return @sum_until("]") }
  if @input.eat_token("\{") { return @sum_until("}") }
  @atom()
}

fn Parser.number(edit self) -> Surd {
  whole = @input.eat_while(digits)
  has_point = @input.eat(".")
  fraction = @input.eat_while(digits)

  // 0.1(6) may be a product, or the recurring decimal 0.1666….
  if has_point and @is_at_bracketed_digits() { fail Unreadable.ambiguous_decimal }
  decimal_value(whole + fraction, fraction.size) else fail Unreadable.syntax
}

fn Parser.is_at_bracketed_digits(self) -> Bool {
  var ahead = scan.new(@input.rest)
  (ahead.eat_token("(") or ahead.eat_token("["))
    and not ahead.eat_word(digits).is_empty()
    and ahead.skip_to_token() is some(')' | ']')
}

// Returns the number that has these digits, with the last `places` of them after its point.
fn decimal_value(all: Str, places: Size) -> Surd? {
  claim if result is some(x) {
    x.has_value(value_of_digits(all, 10), 0, big.power(10, places))
  }

  claim (result is not none) == (all.size > 0 and every c in all.bytes { '0' <= c <= '9' })

  top = try Nat.parse_decimal(all, all.size)
  Surd.reduced(top.to_integer(), Integer.from_int(0), Integer.from_int(10).pow(places))
}

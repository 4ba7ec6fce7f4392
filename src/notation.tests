import ./term_list

test "one number, written in many ways" {
  typed = each(
    "(sqrt(7) - 1)/3",
    "(√7−1)/3",
    "(r-1)/3",
    "(-1+SQRT 7)/3",
    "(root7 - 1) ÷ 3",
    "sqrt\{7/9} - Sqrt[1/9]",
    "(r - [1])/3",
    "√7/3 - 1/3",
    "(2√7-2)/6",
    "(√28 - 2)/6",
    "2/(√7+1)",
    "(√7+2)/3 - 1",
    "(1-√7)/-3",
    "1/3 * (r - 1)",
    "(1/3)(r - 1)",
    "√(7/9) - √(1/9)",
    "(0.5r - .5)/1.5",
    "0.25(4r - 4)/3",
    "1(2)(r - 1)/6",
    "--(7 - r)/(3r)",
    "\t( r - 1 ) / 3 ",
  )

  expect read(typed, 7).value.equals(-1, 1, 3)
}

test "a root may have its square factor taken out" {
  expect read(each("2√3 - 3", "sqrt(12) - 3", "√3·2 - 3", "6/√3 - 3"), 12).value.equals(-3, 1, 1)
}

test "operators bind as they do in school" {
  expect read("r + 2/3", 7).value.equals(2, 3, 3)
  expect read("8 - 2 - 1", 7).value.equals(5, 0, 1)
  expect read(each("8/2 ÷ 2", "8/2*1/2"), 7).value.equals(2, 0, 1)
  expect read("3(r+1) / 2·3", 7).value.equals(9, 9, 2)
  expect read("1 - 2*-3", 7).value.equals(7, 0, 1)
}

test "an answer's numbers may be of any size" {
  zeros = "0".repeat(1000)
  expect read("(√7{zeros}{zeros} - 1{zeros})/3{zeros}", 7).value.equals(-1, 1, 3)
}

test "what has no value, or two, is refused with the reason" {
  expect read(each("", "(r", "r)", "1 1/2", "r7", "2^2", "x", "1,5", "1.2.3", "."), 7) fails :syntax
  expect read(each("1/2√7", "1/3(r-1)", "r(7)", "r[7]", "1/2[3]"), 7) fails :ambiguous
  expect read(each("1/0", "1/(r - √7)"), 7) fails :divides_by_zero
  expect read(each("√5", "√(-7)", "√√7"), 7) fails :unrelated_root
  expect read(each("(", "[", "\{", "√", "√[", "√\{").repeat(1000), 7) fails :too_deep
}

test "brackets that don't match, or may do more than group, are refused" {
  expect read(each("(r]", "[2)", "√\{7)"), 7) fails :syntax
  expect read(each("[root7 - 1] ÷ 3", "2[r]", "\{r}", "2\{1}"), 7) fails :ambiguous_brackets
  expect read(each("0.(3)", "0.1(6)r", "0.1 [ 6 ]"), 7) fails :ambiguous_decimal
}

// The first is (√7 - 1)/3 to a student, and a ninth of that if it's read from left to right.
test "a fraction in a divisor needs brackets" {
  expect read(each("2/3 ÷ (√7 + 1)/3", "2/3 / (√7 + 1)/3", "8/2/2"), 7) fails :ambiguous
  expect read(each("2/3 ÷ ((√7 + 1)/3)", "(√7 - 1)/6 ÷ 0.5", "(√7 - 1) ÷ 6 ÷ 0.5"), 7).value
    .equals(-1, 1, 3)
}

test "a root in any divisor is noticed, even one that works out whole" {
  expect read(
    each("3/(r-1)", "3 ÷ -SQRT 7", "r/√9", "r/[root 9]", "1/(1/r)", "√(7/√81)", "1/r + 1/2"),
    7,
  ).has_root_in_divisor
  expect not read(
    each("r/2 + 1/2", "3(r+1)/(7-1)", "1/2*r", "(1/2)r", "√(7/9)", "√9/3"),
    7,
  ).has_root_in_divisor
}

test "one fraction is a whole number or one over another, with any spaces and round brackets" {
  expect read(
    each("3", "((3))", "96 / 22", "(9)/(2)", "( 9/\t2 )", "9\u{a0}÷ 2", "09/02"),
    7,
  ).is_one_fraction
  expect not read(
    each("4 + 1/2", "3(3)/2", "(3)(3)", "9/(2/1)", "9/2*1", "[9]/2", "√81/2", "-9/-2", "9./2"),
    7,
  ).is_one_fraction
}

test "only a whole number and then a bracketed fraction may be a mixed number" {
  expect read(
    each("4(4/11)", "3 ( 16 / 11 )", "4\u{a0}(4 ÷ 11)", "(4(4/11))", "4((4)/(11))", "2[1/1]"),
    7,
  ).may_be_mixed_number
  expect not read(
    each("4(4)", "4(4)/11", "(4(4)/11)", "(4)(4/11)", "4*(4/11)", "(4/11)", "4(r/11)", "4.0(4/11)"),
    7,
  ).may_be_mixed_number
  expect not read(
    each("4(-4/11)", "4(2)(4/11)", "4(4/11 + 0)", "4((4/11)(2))", "4(4/1.1)", ".4(4/11)", "4r/11"),
    7,
  ).may_be_mixed_number
}

test "a mixed number may be anywhere but just after a root sign" {
  expect read(
    each(
      "-4(4/11)",
      "4(4/11) + 0",
      "4(4/11)/2",
      "4(4/11)(2)",
      "2*4(4/11)",
      "√(7(1/4))",
      "r-1(1/2)",
    ),
    7,
  ).may_be_mixed_number
  expect not read(
    each("√7(1/2)", "2 sqrt 28 (1/2)", "root7(1/2)", "√(7)(1/2)"),
    7,
  ).may_be_mixed_number
  expect read("r/2(1/2)", 7) fails :ambiguous
  expect read("r - 1[1/2]", 7) fails :ambiguous_brackets
  expect read("r - 1(1/0)", 7) fails :divides_by_zero
}

test "a number is in brackets only if it's whole, and there's nothing else around it" {
  expect read(
    each("(2)", "[2]", " ( [ 12 ] ) ", "((0))", "(+2)", "(2.0)"),
    7,
  ).is_one_number_in_brackets
  expect not read(
    each("2", " 2 ", "(2.5)", "(-2)", "(r)", "(√4)", "(1+1)", "(4/2)", "(1)(2)"),
    7,
  ).is_one_number_in_brackets
}

test "a number in brackets may have one plus sign, just before its digits" {
  expect read(each("([+ 2.])", "[+2]"), 7).is_one_number_in_brackets
  expect not read(each("+(2)", "(+(2))", "(++2)", "(--2)", "(-0)"), 7).is_one_number_in_brackets
}

test "square brackets may be in a mixed number, though not in one fraction" {
  fraction = each("([4]/11)", "(4/[(11)])", "([22/11])")
  expect read("4{fraction}", 7).may_be_mixed_number
  expect not read(fraction, 7).is_one_fraction
}

test "what the tutor writes, it reads back" (whole: Int, roots: Int, denominator: Int) {
  if denominator == 0 { return }
  expect read(Surd.of(whole, roots, denominator).text(12), 12).value
    .equals(whole, roots, denominator)
}

// What 6 and 2 come to with each symbol between them. This is written apart from `spellings`.
test "each symbol means what it does in a book, and any other character is refused" {
  for code in 0..0x3100 {
    symbol = Char.of(u32(code)) else panic("these are all characters")
    if symbol.is_digit() { continue }
    typed = "6{symbol}2"
    match symbol {
      '+' => expect read(typed, 2).value.equals(8, 0, 1)
      '-' | '−' | '–' => expect read(typed, 2).value.equals(4, 0, 1)
      '*' | '×' | '·' => expect read(typed, 2).value.equals(12, 0, 1)
      '/' | '÷' => expect read(typed, 2).value.equals(3, 0, 1)
      '√' => expect read(typed, 2).value.equals(0, 6, 1)
      '.' => expect read(typed, 2).value.equals(62, 0, 10)
      else => expect read(typed, 2) fails :syntax
    }
  }
}

// A formula as a student thinks of it, with each choice of how to write it.
type Formula =
  | whole(u16)
  | hundredths(u16)
  | letter
  | root(RootSign, Bracket?, u8)  // This is the root of 7 times a square.
  | negated(Minus, Formula)
  | sum(Formula, Formula)
  | difference(Formula, Minus, Formula)
  | product(Formula, Times, Formula)
  | side_by_side(Formula, Formula)
  | quotient(Formula, Over, Formula)
  | bracketed(Formula)
  | spaced(Space, Formula)

table RootSign | text: Str {
  radical      | "√"
  sqrt         | "sqrt"
  capitals     | "SQRT "
  root         | "Root"
}

table Minus | text: Str {
  hyphen    | "-"
  minus     | "−"
  dash      | "–"
}

table Times | text: Str {
  star      | "*"
  cross     | "×"
  dot       | "·"
}

table Over | text: Str {
  slash    | "/"
  obelus   | "÷"
}

table Space   | text: Str {
  plain       | " "
  tab         | "\t"
  unbreakable | "\u{a0}"
}

table Bracket | open: Str | close: Str {
  round       | "("       | ")"
  square      | "["       | "]"
  curly       | "\{"      | "}"
}

// Works out a formula about √7 by Surd's proved arithmetic, or returns none if it divides by zero.
fn Formula.value(self) -> Surd? {
  match self {
    :whole(k) => Surd.of(k, 0, 1)
    :hundredths(k) => Surd.of(k, 0, 100)
    :letter => Surd.of(0, 1, 1)
    :root(_, _, k) => Surd.of(0, k, 1)
    :negated(_, x) => (try x.value()).neg()
    :sum(x, y) => (try x.value()).add(try y.value())
    :difference(x, _, y) => (try x.value()).add((try y.value()).neg())
    :product(x, _, y) | :side_by_side(x, y) => (try x.value()).mul(try y.value(), 7)
    :quotient(x, _, y) => (try x.value()).mul(try (try y.value()).flipped(7), 7)
    :bracketed(x) | :spaced(_, x) => x.value()
  }
}

// The places where a formula can stand. Each allows less than the last without brackets.
type Place = anywhere | in_product | as_factor

// Writes a formula with only the brackets that school rules call for in this place.
fn Formula.text(self, place: Place) -> Text {
  (text, tightest): (Text, Place) = match self {
    :whole(k) => ("{k}", :as_factor)
    :hundredths(k) => ("{k / 100}.{Int(k % 100).zero_pad(2)}", :as_factor)
    :letter => ("r", :as_factor)
    :root(sign, none, k) => ("{sign.text}{7 * Int(k) * Int(k)}", :as_factor)
    :root(sign, some(bracket), k) =>
      ("{sign.text}{bracket.open}{7 * Int(k) * Int(k)}{bracket.close}", :as_factor)
    :negated(sign, x) => ("{sign.text}{x.text(:as_factor)}", :as_factor)
    :sum(x, y) => ("{x.text(:anywhere)}+{y.text(:in_product)}", :anywhere)
    :difference(x, sign, y) => ("{x.text(:anywhere)}{sign.text}{y.text(:in_product)}", :anywhere)
    :product(x, times, y) => ("{x.text(:in_product)}{times.text}{y.text(:as_factor)}", :in_product)
    :side_by_side(x, y) => (beside(x, y), :in_product)
    :quotient(x, :slash, y) if x.is_quotient() =>
      ("{x.text(:as_factor)}/{y.text(:as_factor)}", :in_product)
    :quotient(x, over, y) => ("{x.text(:in_product)}{over.text}{y.text(:as_factor)}", :in_product)
    :bracketed(x) => ("({x.text(:anywhere)})", :as_factor)
    :spaced(space, x) => ("{space.text}{x.text(place)}{space.text}", :as_factor)
  }

  if Int(place) <= Int(tightest) { text } else { "({text})" }
}

fn Formula.is_quotient(self) -> Bool {
  if self is :spaced(_, x) { x.is_quotient() } else { self is :quotient(_, _, _) }
}

fn Formula.is_digits(self) -> Bool {
  if self is :spaced(_, x) { x.is_digits() } else { self is :whole(_) }
}

// Writes a product with no sign, as in 2√7, 2r, 2(r - 1) or (r - 1)(r + 1).
fn beside(x: Formula, y: Formula) -> Text {
  left = if x is :whole(_) | :root(_, _, _) or (x is :hundredths(_) and not y.is_digits()) {
    x.text(:as_factor)
  } else {
    "({x.text(:anywhere)})"
  }

  right = if y is :letter | :root(_, _, _) { y.text(:as_factor) } else { "({y.text(:anywhere)})" }
  left + right
}

test "a formula is read as its value, however it's written" (formula: Formula) {
  typed = formula.text(:anywhere)
  if formula.value() is some(value) {
    expect read(typed, 7).value == value
  } else {
    expect read(typed, 7) fails :divides_by_zero
  }
}

// Whether this formula, or any formula inside it, passes the test.
fn Formula.has(self, is_wanted: fn(Formula) -> Bool) -> Bool {
  is_wanted(self) or match self {
    :whole(_) | :hundredths(_) | :letter | :root(_, _, _) => false
    :negated(_, x) | :bracketed(x) | :spaced(_, x) => x.has(is_wanted)
    :sum(x, y)
      | :difference(x, _, y)
      | :product(x, _, y)
      | :side_by_side(x, y)
      | :quotient(x, _, y) => x.has(is_wanted) or y.has(is_wanted)
  }
}

fn Formula.has_root(self) -> Bool { @has(x => x is :letter | :root(_, _, _)) }

// The formula without the brackets and spaces around it.
fn Formula.bare(self) -> Formula {
  if self is :bracketed(x) | :spaced(_, x) { x.bare() } else { self }
}

fn Formula.is_one_fraction(self) -> Bool {
  match @bare() {
    :quotient(top, _, bottom) => top.bare() is :whole(_) and bottom.bare() is :whole(_)
    :whole(_) => true
    else => false
  }
}

// Whether `beside` writes this as bare digits and then a fraction.
fn Formula.may_be_mixed_number(self) -> Bool {
  self is :side_by_side(:whole(_), y) and y.bare().is_quotient() and y.is_one_fraction()
}

test "what's said of how a formula is written is true" (formula: Formula) {
  if formula.value() is none { return }
  answer = read(formula.text(:anywhere), 7)
  expect answer.has_root_in_divisor == formula.has(x => x is :quotient(_, _, y) and y.has_root())
  expect answer.has_decimal_point == formula.has(x => x is :hundredths(_))
  expect answer.is_one_fraction == formula.is_one_fraction()
  expect answer.may_be_mixed_number == formula.has(x => x.may_be_mixed_number())
}

// Few formulas have one by chance, so this puts one in.
test "what may be a mixed number is noticed wherever it stands" (
  whole: u16,
  top: u16,
  over: Over,
  bottom: u16,
  x: Formula,
  y: Formula,
) {
  mixed = Formula.side_by_side(:whole(whole), :quotient(:whole(top), over, :whole(bottom)))
  for inner in combinations(mixed, x) {
    for formula in combinations(inner, y) {
      if formula.value() is not none { expect read(formula.text(:anywhere), 7).may_be_mixed_number }
    }
  }
}

// Returns a formula by itself, and on each side of each operation with another.
fn combinations(x: Formula, other: Formula) -> List<Formula> {
  var all: List<Formula> = [x, :negated(:hyphen, x)]
  for (a, b) in [(x, other), (other, x)] {
    all.append([:sum(a, b), :product(a, :star, b), :side_by_side(a, b), :quotient(a, :slash, b)])
  }

  all
}

// Notation that a student may bring from her course, whether or not the tutor knows it.
type Shorthand =
  | grouped(Bracket, Formula)
  | whole_part(Formula)
  | fractional_part(Formula)
  | mixed_number(u8, u8, u8)
  | over_product(Formula, Over, u8)
  | over_fraction(Formula, Over, Formula, Formula)
  | recurring(u8, places: u8, Bracket, u8)
  | r_for_root(Bracket, u8)

// Returns what she types and what she means by it, or none if that divides by zero.
fn Shorthand.written(self) -> (Text, Surd)? {
  match self {
    :grouped(bracket, x) => ("{bracket.open}{x.text(:anywhere)}{bracket.close}", try x.value())
    :whole_part(x) => ("[{x.text(:anywhere)}]", floor(try x.value()))
    :fractional_part(x) => {
      value = try x.value()
      ("\{{x.text(:anywhere)}}", value.add(floor(value).neg()))
    }
    :mixed_number(whole, top, bottom) => {
      fraction = try divided(Surd.of(top, 0, 1), Surd.of(bottom, 0, 1))
      ("{whole} {top}/{bottom}", Surd.of(whole, 0, 1).add(fraction))
    }
    :over_product(x, over, k) =>
      ("{x.text(:as_factor)}{over.text}{k}√7", try divided(try x.value(), Surd.of(0, k, 1)))
    :over_fraction(x, over, top, bottom) => {
      fraction = try divided(try top.value(), try bottom.value())
      text = "{x.text(:in_product)} {over.text} {top.text(:as_factor)}/{bottom.text(:as_factor)}"
      (text, try divided(try x.value(), fraction))
    }
    :recurring(whole, places, bracket, block) => {
      zeros = Int(places % 3)
      denominator = (10.pow("{block}".size) - 1) * 10.pow(zeros)
      text = "{whole}.{"0".repeat(zeros)}{bracket.open}{block}{bracket.close}"
      (text, Surd.of(whole, 0, 1).add(Surd.of(block, 0, denominator)))
    }
    :r_for_root(bracket, k) =>
      ("r{bracket.open}{7 * Int(k) * Int(k)}{bracket.close}", Surd.of(0, k, 1))
  }
}

fn divided(top: Surd, bottom: Surd) -> Surd? { top.mul(try bottom.flipped(7), 7) }

fn floor(x: Surd) -> Surd {
  size = x.roots.mul(x.roots).mul_int(7).magnitude.sqrt().to_integer()
  roots = if x.roots.negative { size.neg().sub_int(1) } else { size }
  division = x.whole.add(roots).div_rem_floor(x.denominator) else panic("a denominator isn't 0")
  Surd.reduced(division.quotient, Integer.from_int(0), Integer.from_int(1))
}

// A refusal costs her nothing, but any other value would be marked as if she'd meant it.
test "what a student means is never read as another number" (shorthand: Shorthand, from: Formula) {
  (text, meant) = shorthand.written() else return
  start = from.value() else return
  (typed, value) = each((text, meant), ("{from.text(:anywhere)} - {text}", start.add(meant.neg())))
  answer = read(typed, 7) catch Unreadable(_) { return }
  expect answer.value == value
}

table Piece | text: Str {
  one       | "1"
  zero      | "0"
  seven     | "7"
  point     | "."
  root      | "√"
  letter    | "r"
  open      | "("
  close     | ")"
  minus     | "-"
  times     | "*"
  over      | "/"
  space     | " "
}

test "nothing that's typed makes it panic" (pieces: List<Piece>, tail: Text) {
  typed = pieces.map(piece => piece.text).join("")
  _ = read(typed, 7) catch Unreadable(_) {}
  _ = read(typed + tail, 7) catch Unreadable(_) {}
  listed = pieces.map(piece => piece.text).join(",")
  _ = term_list.read(each(listed, listed + tail, "[{typed};{listed}]"))
}

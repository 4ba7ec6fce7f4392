// How an expression is written, apart from its value. It keeps just enough to tell a lone number,
// a fraction and a mixed number from any other calculation.

// What an expression is, without its brackets and the signs in front of it.
pub type Kind =
  | digits    // 12
  | decimal   // 1.5
  | fraction  // digits over digits, as in 1/2 or (1) ÷ 2
  | other     // a sum, a product, a root or any other quotient

pub type Signs = unsigned | plus_before_digits | other

pub data Shape {
  kind: Kind = :other,
  signs: Signs = :unsigned,
  is_bracketed: Bool = false,
  has_square_brackets: Bool = false,
}

pub fn Shape.in_round_brackets(self) -> Shape { Shape { ..self, is_bracketed: true } }

pub fn Shape.in_square_brackets(self) -> Shape {
  Shape { ..self, is_bracketed: true, has_square_brackets: true }
}

pub fn Shape.after_signs(self, pluses: Size, minuses: Size) -> Shape {
  match (pluses, minuses) {
    (0, 0) => self
    (1, 0) if not @is_bracketed => Shape { ..self, signs: :plus_before_digits }
    else => Shape { ..self, signs: :other }
  }
}

pub fn Shape.over(self, divisor: Shape) -> Shape {
  Shape {
    kind: if @is_unsigned(:digits) and divisor.is_unsigned(:digits) { :fraction } else { :other },
    has_square_brackets: @has_square_brackets or divisor.has_square_brackets,
  }
}

fn Shape.is_unsigned(self, kind: Kind) -> Bool { @kind == kind and @signs == :unsigned }

// Whether it's a whole number or one over another, with no signs and only round brackets.
pub fn Shape.is_one_fraction(self) -> Bool {
  (@is_unsigned(:digits) or @is_unsigned(:fraction)) and not @has_square_brackets
}

// (2), [+2] and (2.5) are, but a calculation such as (1+1) isn't.
pub fn Shape.is_one_number_in_brackets(self) -> Bool {
  @is_bracketed and @kind is :digits | :decimal and @signs != :other
}

// Whether two factors with no * between them may be meant as a mixed number, as in 4(4/11).
pub fn may_be_mixed_number(first: Shape, second: Shape) -> Bool {
  first.kind == :digits and not first.is_bracketed and second.is_unsigned(:fraction)
}

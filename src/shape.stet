// How an expression is written, apart from its value. It keeps just enough to tell a lone number,
// a fraction and a mixed number from any other calculation.
pub type Shape =
  | digits                  // 12
  | decimal                 // 1.5
  | plus(Shape)             // +12
  | other_signs(Shape)      // -12 or ++12
  | round_brackets(Shape)   // (12)
  | square_brackets(Shape)  // [12]
  | quotient(Shape, Shape)  // 1/2 or 1 ÷ 2
  | other                   // a sum, a product or a root

// Whether it's a whole number or one over another, with no signs and only round brackets.
pub fn Shape.is_one_fraction(self) -> Bool {
  match @inside_round_brackets() {
    :digits => true
    :quotient(top, bottom) =>
      top.inside_round_brackets() is :digits and bottom.inside_round_brackets() is :digits
    else => false
  }
}

// (2), [+2] and (2.5) are, but a calculation such as (1+1) isn't.
pub fn Shape.is_one_number_in_brackets(self) -> Bool {
  self is :round_brackets(_) | :square_brackets(_)
    and @inside_brackets() is :digits | :decimal | :plus(:digits | :decimal)
}

// Whether two factors with no * between them may be meant as a mixed number, as in 4(4/11).
pub fn may_be_mixed_number(first: Shape, second: Shape) -> Bool {
  first is :digits | :plus(:digits) | :other_signs(:digits)
    and second.inside_brackets() is :quotient(top, bottom)
    and top.inside_brackets() is :digits
    and bottom.inside_brackets() is :digits
}

fn Shape.inside_brackets(self) -> read Shape {
  if self is :round_brackets(inner) | :square_brackets(inner) {
    inner.inside_brackets()
  } else {
    self
  }
}

fn Shape.inside_round_brackets(self) -> read Shape {
  if self is :round_brackets(inner) { inner.inside_round_brackets() } else { self }
}

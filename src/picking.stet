// Choosing the number for a lesson.
import ./recurrence { Radicand }

const practice: List<(List<Int>, Text)> = [
  ([2, 3, 6], "to warm up"),
  ([7, 14, 23], "for a few more steps"),
  ([13, 41, 55], "where the first terms may fool you"),
  ([19, 61, 94], "for a long walk"),
]

pub fn menu() -> Text {
  var text = "Let's expand a square root as a continued fraction. Good numbers for practice:"
  for (numbers, purpose) in practice {
    text.add("\n  {numbers.map(n => "{n}").join(", ").pad_end(12)}{purpose}")
  }

  text
}

pub data NumberTooLarge {}

// Returns none for anything but a whole number.
pub fn read(typed: Str) -> Radicand? {
  digits = typed.trim().trim_prefix("+")
  if digits.is_empty() or not digits.bytes.all(byte => byte.is_digit()) { return none }
  n = digits.to_int() else fail NumberTooLarge {}
  Radicand.of(n) else fail NumberTooLarge {}
}

pub const not_whole = "I need a whole number that isn't negative, in plain digits, such as 7."

pub fn about_square(root: Int) -> Text {
  square = root * root
  "{square} is a perfect square: its root is exactly {root}. Nothing is left over, so the expansion\n"
    + "is just [{root}], and never repeats. Try {max(square + 1, 2)} instead."
}

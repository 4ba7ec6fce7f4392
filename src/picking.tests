import ./expansion { Expansion }
import ./recurrence { Root }

test "a pick is a whole number of up to 18 digits" {
  expect read(each("7", " 7 ", "+7", "0".repeat(30) + "7")) == 7
  expect read("9".repeat(recurrence.max_digits)) == 999_999_999_999_999_999
  expect read(each("", "-7", "7.5", "seven", "1e3", "+")) is none
  expect read("1" + "0".repeat(each(18, 19, 100))) fails NumberTooLarge {}
}

test "a perfect square is explained by its root" {
  expect about_square(4).starts_with("16 is a perfect square: its root is exactly 4. ")
  expect about_square(4).contains("is just [4], and never repeats.")
}

test "the number to try after a perfect square isn't one" {
  expect about_square(each(0, 1)).ends_with("Try 2 instead.")
  expect about_square(4).ends_with("Try 17 instead.")
}

test "the practice numbers are what the menu says" {
  periods = practice.map(((numbers, _)) => numbers.map(n => Expansion.of(Root.of(n)).period()))
  expect periods == [[1, 2, 2], [4, 4, 4], [5, 3, 4], [6, 11, 16]]
  for n in practice[2].0 {
    expansion = Expansion.of(Root.of(n))
    expect expansion.term(1) == expansion.term(2)
  }
}

test "one number, written in many ways" {
  typed = each(
    "(sqrt(7) - 1)/3",
    "(√7−1)/3",
    "(r-1)/3",
    "(-1+SQRT 7)/3",
    "[root7 - 1] ÷ 3",
    "√7/3 - 1/3",
    "(2√7-2)/6",
    "(√28 - 2)/6",
    "2/(√7+1)",
    "(√7+2)/3 - 1",
    "(1-√7)/-3",
    "1/3 * (r - 1)",
    "(1/3)(r - 1)",
    "√(7/9) - √(1/9)",
    "(0.5r - .5)/1.5",
    "--(7 - r)/(3r)",
    "\t( r - 1 ) / 3 ",
  )

  expect read(typed, 7).equals(-1, 1, 3)
}

test "a root may have its square factor taken out" {
  expect read(each("2√3 - 3", "sqrt(12) - 3", "√3·2 - 3", "6/√3 - 3"), 12).equals(-3, 1, 1)
}

test "operators bind as they do in school" {
  expect read("r + 2/3", 7).equals(2, 3, 3)
  expect read("8 - 2 - 1", 7).equals(5, 0, 1)
  expect read("8/2/2", 7).equals(2, 0, 1)
  expect read("1 - 2*-3", 7).equals(7, 0, 1)
}

test "an answer's numbers may be of any size" {
  zeros = "0".repeat(1000)
  expect read("(√7{zeros}{zeros} - 1{zeros})/3{zeros}", 7).equals(-1, 1, 3)
}

test "what has no value, or two, is refused with the reason" {
  expect read(each("", "(r", "r)", "1 1/2", "r7", "2^2", "x", "1,5", "1.2.3", "."), 7) fails :syntax
  expect read(each("1/2√7", "1/3(r-1)", "r(7)"), 7) fails :ambiguous
  expect read(each("1/0", "1/(r - √7)"), 7) fails :divides_by_zero
  expect read(each("√5", "√(-7)", "√√7"), 7) fails :unrelated_root
  expect read(each("(", "√").repeat(1000), 7) fails :too_deep
}

test "what the tutor writes, it reads back" (whole: Int, roots: Int, denominator: Int) {
  if denominator == 0 { return }
  expect read(Surd.of(whole, roots, denominator).text(12), 12).equals(whole, roots, denominator)
}

table Piece | text: Str {
  one       | "1"
  zero      | "0"
  seven     | "7"
  point     | "."
  root      | "√"
  letter    | "r"
  open      | "("
  close     | ")"
  minus     | "-"
  times     | "*"
  over      | "/"
  space     | " "
}

test "nothing that's typed makes it panic" (pieces: List<Piece>, tail: Text) {
  typed = pieces.map(piece => piece.text).join("")
  _ = read(typed, 7) catch Unreadable(_) {}
  _ = read(typed + tail, 7) catch Unreadable(_) {}
}

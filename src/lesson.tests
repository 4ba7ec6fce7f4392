import ./recurrence { Root }
import ./score { Tally }

// Returns the lesson on √n once these lines have been typed.
fn lesson_after(n: recurrence.Radicand, lines: [Str], is_by_hand: Bool = false) -> Lesson {
  var lesson = Lesson.new(Expansion.of(Root.of(n)), is_by_hand)
  for line in lines { _ = lesson.respond(line) }
  lesson
}

// Returns the lesson on √n once it asks this question, at this step. Each earlier answer was shown.
fn lesson_at(n: recurrence.Radicand, step: Size, question: Question, is_by_hand: Bool) -> Lesson {
  var lesson = lesson_after(n, [], is_by_hand)
  while lesson.question != question or lesson.step < step {
    _ = lesson.respond(if lesson.question == :period { "" } else { "show" })
  }

  lesson
}

test "right answers lead to the next step" {
  var lesson = lesson_after(7, [])
  expect lesson.respond("2") == "Right. √7 is between 2 and 3, so the term is 2."
  expect lesson.respond("-2 + r")
    == "Right. √7 - 2 is left over.\n\nStep 1. Flip what was left: 1/(√7 - 2) = (√7 + 2)/3"

  expect lesson.score.total() == Tally { right: 2 }
}

test "a slip is counted, and the question is asked again" {
  lesson = lesson_after(7, ["3", "2", "r + 2"])
  expect lesson.score.total() == Tally { right: 1, slips: 2 }
  expect lesson.step == 0 and lesson.question == :leftover
}

test "what can't be marked costs nothing" {
  var lesson = lesson_after(7, ["2"])
  expect lesson.respond(each("x - 2", "0.6458", "1/(r-2)", "1/2r", "1/0", "√5"))
    .ends_with("counted.)")
  expect lesson.score.total() == Tally { right: 1 } and lesson.question == :leftover
}

test "an answer in terms of the whole part [x] or the fractional part \{x} isn't a slip" {
  expect lesson_after(7, [each("[√7]", "√7 - \{√7}")]).score.total() == Tally {}
  expect lesson_after(7, ["2", each("√7 - [√7]", "\{√7}")]).score.total() == Tally { right: 1 }
}

// Both are (√7 - 1)/3 if the last slash marks a fraction.
test "a leftover that's written as a division by a fraction isn't a slip" {
  expect lesson_after(7, ["2", "r-2", "1", each("2/3 / (√7+1)/3", "1 / (√7+1)/2")]).score.total()
    == Tally { right: 3 }
}

test "a leftover with the recurring decimal 0.(3) for a third isn't a slip" {
  expect lesson_after(7, ["2", "r-2", "1", "0.(3)√7 - 0.(3)"]).score.total() == Tally { right: 3 }
}

test "asking for help changes nothing, at any question" {
  steps: List<Str> = ["2", "r-2", "1", "(r-1)/3"]
  before = lesson_after(7, steps[..each(0, 1, 4)])
  var lesson = copy before
  expect lesson.respond("help").contains("Write √7 as sqrt(7) or just r")
  expect lesson == before
}

// √41 is [6; 2, 2, 12, …].
const two_steps_of_41: List<Str> = ["6", "r-6", "2", "(r-4)/5", "", "2", "(r-6)/5"]

test "terms that happen to repeat don't end the lesson, and the true period does" {
  var lesson = lesson_after(41, two_steps_of_41)
  expect lesson.respond(each("1", "2")).starts_with("No. Terms can mislead")
  for line in ["no", "12", "r-6", "yes", "2, 2, 12, …"] { _ = lesson.respond(line) }
  expect lesson.respond("6").contains("sooner")
  expect not lesson.is_over

  expect lesson.respond("3")
    == "Right. The period is 3: step 3 leaves √41 - 6, just as step 0 did.\n"
      + "√41 = [6; (2, 2, 12)], where the part in round brackets repeats forever."

  expect lesson.is_over and lesson.score.total() == Tally { right: 9, slips: 2 }
}

test "the true period is right even before it has come around" {
  expect lesson_after(41, two_steps_of_41 + ["3"]).is_over
}

test "the right list earns just what the right length does, at any step and in either mode" (
  n: u8,
  later_steps: u8,
  is_by_hand: Bool,
) {
  if n.isqrt() * n.isqrt() == n { return }
  var by_length = lesson_at(n, 1 + later_steps % 20, :period, is_by_hand)
  var by_list = copy by_length
  period = by_length.expansion.period()
  terms = List.filled_by(period, at => "{by_length.expansion.term(at + 1)}").join(",")
  typed = if period > 1 and each(true, false) { terms } else { "[{n.isqrt()}; ({terms})]" }
  expect by_list.respond(typed) == by_length.respond("{period}")
  expect by_list == by_length and by_list.is_over
}

table Wrapping | open: Str | close: Str {
  round        | "("       | ")"
  square       | "["       | "]"
  spaced       | " (\t"    | "\u{a0}) "
}

// As a length and as a term, the number may be true and false, false and true, both or neither.
test "one whole number in brackets neither earns nor costs the period's mark" (
  n: u8,
  later_steps: u8,
  is_by_hand: Bool,
  other: u64,
  inner: Wrapping,
  outer: List<Wrapping>,
) {
  if n.isqrt() * n.isqrt() == n { return }
  var lesson = lesson_at(n, 1 + later_steps % 5, :period, is_by_hand)
  before = copy lesson
  for number in ["{before.expansion.period()}", "{before.expansion.term(1)}", "0", "{other}"] {
    for spelling in ["{number}", "0{number}", "+{number}", "{number}.0"] {
      var typed = "{inner.open}{spelling}{inner.close}"
      for wrapping in outer.first_items(100) { typed = "{wrapping.open}{typed}{wrapping.close}" }
      reply = lesson.respond(typed)
      expect lesson == before
      expect reply
        == "That could be a length or a term. Type a length without brackets. (Not counted.)"
    }
  }
}

test "a wrong list is a slip, and the question stays open" {
  var lesson = lesson_after(41, two_steps_of_41)
  expect lesson.respond("2, 3, 12") == "No. Step 2 gave the term 2, but you wrote 3."
  expect lesson.respond("2, 2")
    == "No. Terms can mislead, so compare leftovers: step 0 left √41 - 6, but step 2 left (√41 - 6)/5."
  expect lesson.respond(each("2, 2, 11", "2, 2, 12, 2", "2, 2, 12, 2, 2, 12"))
    == "No. That fits the steps you've done, but it isn't exactly one round of the part that repeats."
  expect lesson.score.period == Tally { slips: 3 }
  expect lesson.step == 2 and lesson.question == :period and not lesson.is_over
}

const about_thousands =
  "If a comma marks thousands, leave it out. If not, put a space after it. (Not counted.)"

// √1000002 is [1000; 1000, 2000, …].
test "terms with commas after their thousands aren't a slip" {
  var lesson = lesson_at(1_000_002, 2, :period, false)
  expect lesson.respond("1,000, 2,000") == about_thousands
  expect lesson.score.period == Tally {}
  expect lesson.respond("1000, 2000").starts_with("Right.")
}

// Each of these roots has a term of at least 1,000, and a period of one or two.
test "numbers with thousands commas are never marked, and without them a wrong list is a slip" (
  more: u16,
  guesses: List<u32>,
) {
  floor = 500 + Int(more)
  comma = each(",", ", ")
  for n in [floor * floor + 1, floor * floor + 2, floor * floor + 2 * floor] {
    before = lesson_at(n, 2, :period, false)
    terms = List.filled_by(before.expansion.period(), at => before.expansion.term(at + 1))
    wrong = guesses.map(guess => Int(guess)) + terms + terms
    for (open, close) in [("", ""), ("(", ")"), ("[{floor}; ", "]"), ("[{floor};(", ")]")] {
      var lesson = copy before
      for listed in [terms, wrong] {
        typed = listed.map(term => term.with_commas()).join(comma)
        expect lesson.respond("{open}{typed}{close}") == about_thousands
        expect lesson == before
      }

      _ = lesson.respond("{open}{wrong.map(term => "{term}").join(", ")}{close}")
      expect lesson.score.period == Tally { slips: 1 }
    }
  }
}

// This root's period has 12,352 terms.
test "a length with a comma after its thousands isn't counted, whether it's true or false" {
  var lesson = lesson_after(1_000_000_007, ["show", "show", "show", "show"])
  expect lesson.respond(each("12,352", "(12,352)", "12,353")) == about_thousands
  expect lesson.score.period == Tally {}
  expect lesson.respond("12, 352") == "No. Step 1 gave the term 1, but you wrote 12."
  expect lesson.respond("12352").starts_with("Right.")
}

test "a list can't be read at any other question" {
  var lesson = lesson_after(41, two_steps_of_41[..each(0, 1, 2, 6)])
  before = copy lesson
  expect lesson.respond(each("2, 2, 12", "[6; 2, 2, 12]")).starts_with("I can't read that.")
  expect lesson == before
}

test "going on past the period earns a nudge, and no slip" {
  var lesson = lesson_after(2, ["1", "r-1", "2", "r-1"])
  expect lesson.respond("").contains("look back")
  expect lesson.step == 2 and lesson.score.total() == Tally { right: 4 }
}

test "each question's first hint is a nudge, and its second is the working" {
  var lesson = lesson_after(7, ["hint", "2", "hint", "r-2", "1", "(r-1)/3", "hint", ""])
  expect lesson.respond("hint") == "Put 2 in place of √7, and round the result down."
  expect lesson.respond("hint") == "(√7 + 1)/2 is between 3/2 and 4/2."
  expect lesson.score.total() == Tally { right: 4, hints: 5 }
}

test "an answer that's shown moves the lesson on, and earns nothing" {
  var lesson = lesson_after(7, ["show"])
  expect lesson.respond("show").starts_with("√7 - 2 is left over.")
  for _ in 0..2 { _ = lesson.respond("show") }
  expect lesson.respond("show").starts_with("The period is 4")
  expect lesson.is_over and lesson.score.total() == Tally { shown: 5 }
}

test "each mark, slip, shown answer and hint is kept under its own kind of question" {
  expect lesson_after(7, ["3", "2", "hint", "show", "1", "(r-1)/3", "3", "4"]).score == Score {
    terms: Tally { right: 2, slips: 1 },
    leftovers: Tally { right: 1, shown: 1, hints: 1 },
    period: Tally { right: 1, slips: 1 },
  }
}

test "by hand, a step opens with its flip, which stays open until it's finished" {
  var lesson = lesson_after(7, ["2"], is_by_hand: true)
  expect lesson.respond("r-2")
    .ends_with("\nStep 1. Flip √7 - 2, and clear the root from the denominator.")
  expect lesson.respond(each("1/(r-2)", "1.549", "1/2r", "", "no")).ends_with("(Not counted.)")
  expect lesson.question == :flip and lesson.score.flips == Tally {} and lesson.terms_known() == 1

  expect lesson.respond("hint").starts_with("Turn it upside down")
  expect lesson.respond("r-2") == "That's what was left over. Work out 1 over it."
  expect lesson.respond("(r+2)/3") == "Right. 1/(√7 - 2) = (√7 + 2)/3"
  expect lesson.score.flips == Tally { right: 1, slips: 1, hints: 1 }
  expect lesson.respond("hint").starts_with("Put 2 in place of √7")
}

test "by hand, the convergent comes between the leftover and the period" {
  var lesson = lesson_after(19, ["4", "r-4", "(r+4)/3", "2", "(r-2)/3"], is_by_hand: true)
  expect lesson.respond(each("4 + 1/2", "4.5", "4 1/2", "", "yes")).ends_with("(Not counted.)")
  expect lesson.question == :convergent and lesson.score.convergents == Tally {}

  expect lesson.respond("hint").starts_with("Add 1 over this term")
  expect lesson.respond("2/9") == "That's upside down."
  expect lesson.respond("18/4") == "Right. The convergent is 9/2, and 9² - 19 × 2² = 5."
  expect lesson.score.convergents == Tally { right: 1, slips: 1, hints: 1 }
  expect lesson.respond("hint").starts_with("Compare leftovers")
}

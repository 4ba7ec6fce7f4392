import ./recurrence { Root }

// Returns the lesson on √n once these lines have been typed.
fn lesson_after(n: recurrence.Radicand, lines: [Str]) -> Lesson {
  var lesson = Lesson.new(Expansion.of(Root.of(n)))
  for line in lines { _ = lesson.respond(line) }
  lesson
}

test "right answers lead to the next step" {
  var lesson = lesson_after(7, [])
  expect lesson.respond("2") == "Right. √7 is between 2 and 3, so the term is 2."
  expect lesson.respond("-2 + r")
    == "Right. √7 - 2 is left over.\n\nStep 1. Flip what was left: 1/(√7 - 2) = (√7 + 2)/3"

  expect lesson.score == Score { right: 2 }
}

test "a slip is counted, and the question is asked again" {
  lesson = lesson_after(7, ["3", "2", "r + 2"])
  expect lesson.score == Score { right: 1, slips: 2 }
  expect lesson.step == 0 and lesson.question == :leftover
}

test "what can't be marked costs nothing" {
  var lesson = lesson_after(7, ["2"])
  expect lesson.respond(each("x - 2", "0.6458", "1/(r-2)", "1/2r", "1/0", "√5"))
    .ends_with("counted.)")
  expect lesson.score == Score { right: 1 } and lesson.question == :leftover
}

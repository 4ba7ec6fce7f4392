import ./expansion { Expansion }
import ./recurrence { Root }

fn working_for_seven(question: Question, number: Size) -> Text {
  working(question, Step.of(Expansion.of(Root.of(7)), number))
}

test "the working for a flip multiplies by the conjugate" {
  expect working_for_seven(:flip, 1) == "1/(√7 - 2) is (√7 + 2)/(7 - 2²). Tidy that up."
  expect working_for_seven(:flip, 2) == "3/(√7 - 1) is 3(√7 + 1)/(7 - 1²). Tidy that up."
}

test "the working for a term brackets it" {
  expect working_for_seven(:term, 0) == "2² is 4, and 3² is 9."
  expect working_for_seven(:term, 1) == "(√7 + 2)/3 is between 4/3 and 5/3."
  expect working_for_seven(:term, 4) == "√7 + 2 is between 4 and 5."
}

test "the working for a leftover sets out the subtraction" {
  expect working_for_seven(:leftover, 1) == "Tidy up (√7 + 2 - 3)/3."
  expect working_for_seven(:leftover, 4) == "Write down √7 + 2 - 4."
}

test "the working for a convergent sets out the recurrence" {
  expect working_for_seven(:convergent, 1) == "Work out (1 × 2 + 1)/1."
  expect working_for_seven(:convergent, 4) == "Work out (4 × 8 + 5)/(4 × 3 + 2)."
}

test "the working for the period waits until it has come around" {
  expect working_for_seven(:period, 3) == "No leftover has come back yet, so keep going."
  expect working_for_seven(:period, each(4, 9)).starts_with("Step 4 left what step 0 did.")
}

expect Score {}.grade() == "There's nothing to grade."

test "the grade adds up every kind of question" {
  score = Score {
    terms: Tally { right: 3, hints: 1 },
    leftovers: Tally { right: 1, slips: 1 },
    period: Tally { shown: 1, hints: 1 },
  }

  expect score.grade() == "Grade: 4 right out of 6 (66%), with 1 slip, 1 answer shown and 2 hints."
}

expect Score {}.grade() == "There's nothing to grade."

test "the grade adds up every kind of question" {
  score = Score {
    terms: Tally { right: 3, hints: 1 },
    leftovers: Tally { right: 1, slips: 1 },
    period: Tally { shown: 1, hints: 1 },
  }

  expect score.grade() == "Grade: 4 right out of 6 (66%), with 1 slip, 1 answer shown and 2 hints."
}

test "the second line leaves out each kind that has nothing marked" {
  score = Score {
    flips: Tally { right: 1, slips: 2, shown: 1 },
    terms: Tally { hints: 1 },
    period: Tally { shown: 1 },
  }

  expect score.by_question() == "By question: flips 1 of 4, period 0 of 1."
  expect Score { terms: Tally { hints: 1 } }.by_question() is none
}

fn numbers_in(line: Str) -> List<Int> {
  line.words().filter_map(word => word.trim_chars(ascii_set(",.")).to_int())
}

test "the grade's two lines agree" (counts: List<(Question, u8, u8, u8)>) {
  var score = Score {}
  for (question, right, slips, shown) in counts {
    score.of(question) = Tally { right, slips, shown }
  }

  parts = numbers_in(score.by_question() else "")
  sums = [parts.chunks(2).map(pair => pair[0]).sum(), parts.chunks(2).map(pair => pair[1]).sum()]
  expect numbers_in(score.grade()).first_items(2) == sums.first_items(parts.size)
}

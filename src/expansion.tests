fn period_of(n: recurrence.Radicand) -> Int { Expansion.of(Root.of(n)).period() }

// OEIS A003285, without the perfect squares.
test "the published periods" {
  numbers = [2, 3, 5, 6, 7, 8, 10, 11, 12, 13, 14, 15, 17, 18, 19, 29, 31, 43, 46, 61, 94, 991]
  periods = [1, 2, 1, 2, 4, 2, 1, 2, 2, 5, 4, 2, 1, 2, 6, 5, 8, 10, 12, 11, 16, 60]
  for at, n in numbers { expect period_of(n) == periods[at] }
}

test "the terms go on past the end of the cycle" {
  expansion = Expansion.of(Root.of(13))
  expect List.filled_by(12, step => expansion.term(step)) == [3, 1, 1, 1, 1, 6, 1, 1, 1, 1, 6, 1]
}

test "a period that's too long is refused" {
  expect Expansion.of(Root.of(999_999_999_999_999_989)) fails PeriodTooLong {}
}

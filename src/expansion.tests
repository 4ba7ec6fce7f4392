import big

fn period_of(n: recurrence.Radicand) -> Int { Expansion.of(Root.of(n)).period() }

// OEIS A003285, without the perfect squares.
test "the published periods" {
  numbers = [2, 3, 5, 6, 7, 8, 10, 11, 12, 13, 14, 15, 17, 18, 19, 29, 31, 43, 46, 61, 94, 991]
  periods = [1, 2, 1, 2, 4, 2, 1, 2, 2, 5, 4, 2, 1, 2, 6, 5, 8, 10, 12, 11, 16, 60]
  for at, n in numbers { expect period_of(n) == periods[at] }
}

test "the terms go on past the end of the cycle" {
  expansion = Expansion.of(Root.of(13))
  expect List.filled_by(12, step => expansion.term(step)) == [3, 1, 1, 1, 1, 6, 1, 1, 1, 1, 6, 1]
}

test "a period that's too long is refused" {
  expect Expansion.of(Root.of(999_999_999_999_999_989)) fails PeriodTooLong {}
}

// Finds terms without the recurrence: Euclid's algorithm on √n to 1,000 decimal places. Each term
// uses up about one place.
fn terms_by_euclid(n: Int, count: Int) -> List<Int> {
  var bottom = big.Nat.from_u64(10).pow(1000)
  var top = bottom.mul(bottom).mul(big.Nat.from_u64(u64(n))).sqrt(), terms = List<Int>()
  for _ in 0..count {
    division = top.div_rem(bottom) else panic("the places ran out")
    terms.push(division.quotient.to_integer().to_int() else panic("a term is small"))
    top = replace(edit bottom, division.remainder)
  }

  terms
}

test "up to 1,000, the terms are Euclid's, and the period is the shortest that fits them" {
  for n in 2..=1000 {
    if n.isqrt() * n.isqrt() == n { continue }
    expansion = Expansion.of(Root.of(n))
    terms = terms_by_euclid(n, 200)
    expect List.filled_by(200, step => expansion.term(step)) == terms

    var length = 1
    while terms[1..200 - length] != terms[1 + length..] { length += 1 }
    expect expansion.period() == length
  }
}

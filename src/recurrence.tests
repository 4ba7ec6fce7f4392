fn first_terms(n: Radicand, count: Int) -> List<Int> {
  root = Root.of(n)
  var x = start, terms = List<Int>()
  for _ in 0..count {
    terms.push(root.term(x))
    x = root.next(x)
  }

  terms
}

test "the textbook expansions" {
  expect first_terms(2, 4) == [1, 2, 2, 2]
  expect first_terms(7, 9) == [2, 1, 1, 1, 4, 1, 1, 1, 4]
  expect first_terms(61, 12) == [7, 1, 4, 3, 1, 2, 2, 1, 3, 4, 1, 14]
}

test "the largest number, whose root a float would round up" {
  expect first_terms(999_999_999_999_999_999, 4) == [999_999_999, 1, 1_999_999_998, 1]
}

test "a perfect square has no expansion" {
  root = each(0, 1, 7, 999_999_999)
  found = {
    _ = Root.of(root * root)
    -1
  } catch PerfectSquare(square) {
    square.root
  }

  expect found == root
}

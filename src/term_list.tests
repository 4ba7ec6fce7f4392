import ./notation

fn integers(numbers: [Int]) -> List<Integer> { numbers.map(k => Integer.from_int(k)) }

test "a list of terms, written in many ways" {
  expect read(each("1,1,1,4", "(1, 1, 1, 4)", " ( 1 ,1,\t01,\u{a0}4 ) "))
    == TermList { first: none, repeating: integers([1, 1, 1, 4]) }
  expect read(each("[2; (1, 1, 1, 4)]", "[2;1,1,1,4]", " [ 2 ; ( 1 , 1 , 1 , 4 ) ] "))
    == TermList { first: Integer.from_int(2), repeating: integers([1, 1, 1, 4]) }
  expect read(each("[2; 4]", "[2;(4)]"))
    == TermList { first: Integer.from_int(2), repeating: integers([4]) }
}

test "what's nearly a list isn't read as one" {
  expect read(each("", "4", "(4)", "[4]", "()", "1 2 1 6", "1,,2", "1,2,", ",1,2")) is none
  expect read(each("1, 2, ...", "1,2…", "[3; 1, 2, …]", "1, 2 3", "1.0,2", "r,2")) is none
  expect read(each("-1,2", "1,+2", "((1,2))", "(1,2", "(1),(2)", "1,(2)", "[1,2]")) is none
  expect read(each("1; 1,2", "(1; 1,2)", "([1; 1,2])", "[1; 1,2", "[1; 1, (2, 1)]")) is none
  expect read(each("[1;]", "[1; ()]", "[; 1,2]", "[1,1; 2]", "[1; 1; 2]")) is none
}

test "a comma may mark thousands just when it has a digit before it and exactly three after it" {
  expect read(each("12,352", " ( 12,352 ) ", "1,000,000", "1235,200", "0,012")) is some(list)
    and list.may_mark_thousands
  expect read(each("[1; 12,352]", "[1;(2, 1,000)]", "1,2,345,6")) is some(list)
    and list.may_mark_thousands
  expect read(each("1,2", "12, 352", "12 ,352", "1235,2", "1,23", "1,2345", "[1;352]"))
      is some(list)
    and not list.may_mark_thousands
}

test "a list's terms may be of any size" {
  huge = "9".repeat(3000)
  expect read("1, {huge}")?.repeating.map(term => "{term}") == ["1", huge]
}

test "any list is read back, and is never an expression" (first: u32?, terms: List<u32>) {
  gap = each("", " ", "\t", "\u{a0}")
  joined = terms.map(term => "{gap}{term}{gap}").join(",")
  list = each(joined, "{gap}({joined}){gap}")
  typed = if first is some(term) { "[{gap}{term}{gap};{list}]" } else { list }
  if terms.size < (if first is none { 2 } else { 1 }) {
    expect read(typed) is none
    return
  }

  expect notation.read(typed, 7) fails :syntax
  found = read(typed) else panic("this is a list")
  expect found.first == first.map(term => Integer.from_int(term))
  expect found.repeating == terms.map(term => Integer.from_int(term))
  expect found.may_mark_thousands == (gap.is_empty() and terms[1..].any(term => 100 <= term <= 999))
}

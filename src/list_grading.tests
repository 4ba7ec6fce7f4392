import ./recurrence { Root }

fn list_verdict(n: recurrence.Radicand, done: Size, typed: Str) -> Verdict<ListSlip> {
  list = term_list.read(typed) else panic("this is a list")
  judge_list(list, Expansion.of(Root.of(n)), done)
}

fn differs(step: Size, written: Int) -> Verdict<ListSlip> {
  :wrong(:term_differs(step, big.Integer.from_int(written)))
}

test "one round of the terms is right, at any step" {
  done = each(1, 4, 5, 12)
  expect list_verdict(13, done, each("1,1,1,1,6", "[3; 1,1,1,1,6]")) == :right
  expect list_verdict(5, done, "[2; 4]") == :right
}

test "a wrong list's slip is the first of her steps that it differs from" {
  expect list_verdict(13, 1, "[4; 2,1,1,1,6]") == differs(0, 4)
  expect list_verdict(13, 5, "3,1,1,1,1,6") == differs(1, 3)
  expect list_verdict(13, each(4, 5), "1,1,1,6,1") == differs(4, 6)
  expect list_verdict(13, 6, "1,1,1,1,6,0") == differs(6, 0)

  // This is 2⁶⁴ + 1.
  expect list_verdict(13, 5, "1,18446744073709551617,1,1,6") is :wrong(:term_differs(2, _))
}

test "a list of her own terms that isn't one round has its length's slip" {
  expect list_verdict(13, 6, each("[3; 1]", "1,1,1,1", "1,1,1,1,6,1"))
    == :wrong(:wrong_length(:period_false))
  expect list_verdict(13, 10, "1,1,1,1,6,1,1,1,1,6") == :wrong(:wrong_length(:period_not_shortest))

  // The length 2 would be let off here, as it may be meant for √2's one term.
  expect list_verdict(2, 2, "2,2") == :wrong(:wrong_length(:period_not_shortest))
}

test "past her steps, a wrong list's slip is the same whatever it guesses" {
  expect list_verdict(13, 2, each("1,1,1", "1,1,2", "1,1,1,1,5", "1,1,1,1,6,1,1,1,1,6"))
    == :wrong(:past_her_steps)
}

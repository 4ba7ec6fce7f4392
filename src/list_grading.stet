// Decides whether a list of terms is the period, and if it isn't, where it went wrong.
import big
import ./expansion { Expansion, multiples_repeat, true_term }
import ./grading { Slip, Verdict, length_slip }
import ./surd { Value }
import ./term_list { TermList }

pub type ListSlip =
  | term_differs(step: Size, written: big.Integer)
  | wrong_length(Slip)  // Each term in it is from a step that she has done, and is right.
  | past_her_steps      // It's right as far as she has got, and it goes on from there.

// Whether a list has a term for this step, and it isn't the true one.
spec fn differs_at(list: TermList, expansion: Expansion, step: Int) -> Bool {
  term = true_term(expansion.root, step)
  if step == 0 { return list.first is some(first) and first.value() != term }
  1 <= step <= list.repeating.size and list.repeating[step - 1].value() != term
}

// Whether a list is one round of the part that repeats, from step 1.
pub spec fn gives_period(list: TermList, expansion: Expansion) -> Bool {
  list.repeating.size == expansion.period()
    and (list.first is none
      or (list.first is some(first) and first.value() == expansion.root.floor))
    and every at, term in list.repeating { term.value() == true_term(expansion.root, at + 1) }
}

// **A list that's right gives every term,** if it's repeated forever.
pub proof fn list_gives_every_term(list: TermList, expansion: Expansion, step: Int) {
  size = list.repeating.size

  require gives_period(list, expansion), step >= 1

  claim list.repeating[(step - 1) % size].value() == true_term(expansion.root, step)

  multiples_repeat(expansion, max((step - 1) / size * size, 1))
}

// Whether what the tutor says of this slip is a fact, about the steps that she has done.
pub spec fn ListSlip.is_true_of(self, list: TermList, expansion: Expansion, done: Int) -> Bool {
  fits_her_steps = every step in 0..=done { not differs_at(list, expansion, step) }
  match self {
    :term_differs(step, written) => step <= done
      and differs_at(list, expansion, step)
      and (if step == 0 { list.first == written } else { list.repeating[step - 1] == written })
      and every earlier in 0..step { not differs_at(list, expansion, earlier) }
    :wrong_length(slip) => fits_her_steps
      and list.repeating.size <= done
      and slip.question() == :period
      and slip.is_true_of(Value.of_integer(list.repeating.size), expansion, done)
    :past_her_steps => fits_her_steps and list.repeating.size > done
  }
}

// Judges a list of terms as the period, once the steps up to `done` are done.
pub fn judge_list(list: TermList, expansion: Expansion, done: Size) -> Verdict<ListSlip> {
  require not list.repeating.is_empty()
  claim (result is :right) == gives_period(list, expansion)
  claim if result is :wrong(slip) { slip.is_true_of(list, expansion, done) }

  // A list whose commas may mark thousands is never a slip, and every other wrong list is one.
  claim (result is :wrong(_)) == (not gives_period(list, expansion) and not list.may_mark_thousands)
  claim if result is :not_counted(reason) { reason == :thousands_comma }

  length = list.repeating.size
  difference = first_difference(list, expansion)
  if difference is none and length == expansion.period() { return :right }
  if list.may_mark_thousands { return :not_counted(:thousands_comma) }
  if difference is some((step, written)) and step <= done {
    return :wrong(:term_differs(step, written))
  }

  // To say any more would tell her something about the terms that she hasn't reached.
  if length > done { return :wrong(:past_her_steps) }
  :wrong(:wrong_length(length_slip(big.Integer.from_int(length), expansion)))
}

// **A slip gives away no term that she hasn't reached.** Two wrong lists that agree as far as she
// has got have the same slip, whatever they guess after that and however long they go on.
pub proof fn guesses_are_not_revealed(a: TermList, b: TermList, expansion: Expansion, done: Size) {
  require a.repeating.size > done, b.repeating.size > done, a.first == b.first
  require every at in 0..done { a.repeating[at] == b.repeating[at] }

  claim if judge_list(a, expansion, done) is :wrong(x)
      and judge_list(b, expansion, done) is :wrong(y) {
    x == y
  }
}

// Returns the first step whose term the list gets wrong, and what it has there.
fn first_difference(list: TermList, expansion: Expansion) -> (Size, big.Integer)? {
  if list.first is some(first) and first.to_int() != expansion.term(0) { return (0, first) }
  for at, written in list.repeating {
    if written.to_int() != expansion.term(at + 1) { return (at + 1, written) }
  }

  none
}

// Decides whether an answer is right, and if it isn't, where it went wrong. Only its value counts,
// and never the way that it was written.
import big
import ./expansion { Expansion, true_quotient, true_term }
import ./surd { Surd }

pub type Question = term | leftover | period

pub type Verdict = right | wrong(Slip) | not_counted(Misunderstanding)

pub type Slip =
  | term_not_whole
  | term_too_large
  | term_too_small
  | nothing_subtracted
  | term_added
  | term_not_scaled  // The term was taken from the numerator without multiplying it first.
  | subtracted_backward
  | sign_lost
  | brackets_missing
  | root_lost
  | wrong_denominator
  | wrong_numerator
  | wrong_leftover
  | period_not_shortest
  | period_false

// An answer that may be sound, but isn't what was asked for.
pub type Misunderstanding = approximated | already_flipped | not_a_count | term_for_length

pub spec fn is_correct(answer: Surd, question: Question, expansion: Expansion, step: Int) -> Bool {
  x = true_quotient(expansion.root, step)
  term = true_term(expansion.root, step)
  match question {
    :term => answer.has_value(term, 0, 1)
    :leftover => answer.has_value(x.offset - term * x.denominator, 1, x.denominator)
    :period => answer.has_value(expansion.period(), 0, 1)
  }
}

pub fn judge(answer: Surd, question: Question, expansion: Expansion, step: Size) -> Verdict {
  claim (result is :right) == is_correct(answer, question, expansion, step)

  match question {
    :term => judge_term(answer, expansion.term(step))
    :leftover => judge_leftover(answer, expansion, step)
    :period => judge_period(answer, expansion)
  }
}

fn judge_term(answer: Surd, term: Int) -> Verdict {
  if answer.equals(term, 0, 1) { return :right }
  whole = answer.to_whole() else return :wrong(:term_not_whole)
  :wrong(if whole.sub_int(term).negative { :term_too_small } else { :term_too_large })
}

fn judge_leftover(answer: Surd, expansion: Expansion, step: Size) -> Verdict {
  x = expansion.quotient(step)
  term = expansion.term(step)
  if answer.equals(x.offset - term * x.denominator, 1, x.denominator) { return :right }

  // This can't be marked right, since a lost sign sometimes gives the same number, as for √2.
  next = expansion.quotient(step + 1)
  if answer.equals(next.offset, 1, next.denominator) { return :not_counted(:already_flipped) }
  if answer.is_rational() and answer.to_whole() is none { return :not_counted(:approximated) }
  :wrong(leftover_slip(answer, x.offset, x.denominator, term))
}

// Finds the slip that turns (√n + offset)/denominator - term into this wrong answer.
fn leftover_slip(answer: Surd, offset: Int, denominator: Int, term: Int) -> Slip {
  left = offset - term * denominator
  if answer.is_rational() { return :root_lost }
  if answer.equals(offset, 1, denominator) { return :nothing_subtracted }
  if answer.equals(offset + term * denominator, 1, denominator) { return :term_added }
  if answer.equals(offset - term, 1, denominator) { return :term_not_scaled }
  if answer.equals(-left, -1, denominator) { return :subtracted_backward }
  if answer.equals(-left, 1, denominator) { return :sign_lost }
  if answer.equals(left, denominator, denominator) { return :brackets_missing }
  if has_numerator(answer, left) { return :wrong_denominator }
  if answer.denominator == answer.roots.mul_int(denominator) { return :wrong_numerator }
  :wrong_leftover
}

// Whether the answer is √n + offset over some positive whole number.
fn has_numerator(answer: Surd, offset: Int) -> Bool {
  division = answer.denominator.div_rem_floor(answer.roots) else return false
  division.remainder.is_zero()
    and division.quotient.compare(big.Integer.from_int(0)) > 0
    and answer.whole.compare(answer.roots.mul_int(offset)) == 0
}

// The verdict is the same at every step, so a student who sees the period early is right too.
fn judge_period(answer: Surd, expansion: Expansion) -> Verdict {
  if answer.equals(expansion.period(), 0, 1) { return :right }
  length = answer.to_whole() else return :not_counted(:not_a_count)
  if length.sign() <= 0 { return :not_counted(:not_a_count) }

  // √5 is [2; 4, 4, 4, …], so "the period is 4" may be a true statement about its one term.
  if expansion.period() == 1 and answer.equals(expansion.term(1), 0, 1) {
    return :not_counted(:term_for_length)
  }

  period = big.Integer.from_int(expansion.period())
  rounds = length.div_rem_floor(period) else panic("a period has at least one term")
  :wrong(if rounds.remainder.is_zero() { :period_not_shortest } else { :period_false })
}

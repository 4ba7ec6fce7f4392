// Decides whether an answer is right, and if it isn't, where it went wrong. Only its value can
// make it a slip. The way that it's written can only leave it uncounted.
import big
import ./convergents { Pair, fraction }
import ./expansion {
  Expansion, multiples_repeat, repeats_every, true_leftover, true_quotient, true_term,
}
import ./notation { Answer }
import ./recurrence { compare_with_term, is_below_root }
import ./surd { Surd, Value }

// A step's questions, in order, each with what the grade calls it.
pub table Question | label: Str {
  flip             | "flips"
  term             | "terms"
  leftover         | "leftovers"
  convergent       | "convergents"
  period           | "period"
}

// S says where an answer went wrong, which differs between a number and a list of terms.
pub type Verdict<S> = right | wrong(S) | not_counted(Uncounted)

pub type Slip =
  | not_flipped
  | wrong_conjugate
  | top_lost  // The leftover's denominator is missing from the top of the flip.
  | flip_negated
  | flip_brackets_missing
  | wrong_flip
  | term_not_whole
  | term_too_large
  | term_too_small
  | nothing_subtracted
  | term_added
  | term_not_scaled  // The term was taken from the numerator without multiplying it first.
  | subtracted_backward
  | sign_lost
  | brackets_missing
  | root_lost
  | wrong_denominator
  | wrong_numerator
  | wrong_leftover
  | upside_down
  | last_convergent
  | term_left_out  // The last two convergents' tops were added, and so were their bottoms.
  | wrong_convergent
  | period_not_shortest
  | period_false

// Why an answer neither earns nor costs a mark.
pub type Uncounted =
  | mixed_number          // 4(4/11) may be a sum or a product.
  | length_or_term        // (2) may be the period's length, or the term that repeats.
  | thousands_comma       // 1,000 may be one term or two.
  | root_in_divisor       // It equals the flip, but is unfinished.
  | not_one_fraction      // It equals the convergent, but is unfinished.
  | rounded_without_root  // A flip or leftover is a decimal or a plain fraction, as in 0.549.
  | rounded_with_root     // A flip or leftover keeps the root, but is inexact, as in r/3 - 0.333.
  | decimal_convergent    // A convergent has a decimal point, whether or not it's exact.
  | already_flipped       // It's 1 over the leftover.
  | not_a_count           // It can't be the period's length.
  | term_for_length       // It's the one term that repeats.

// Whether an answer has the right value.
pub spec fn is_correct(answer: Surd, question: Question, expansion: Expansion, step: Int) -> Bool {
  x = true_quotient(expansion.root, step)
  term = true_term(expansion.root, step)
  (top, bottom) = fraction(expansion.root, step + 1)
  match question {
    :flip => answer.has_value(x.offset, 1, x.denominator)
    :term => answer.has_value(term, 0, 1)
    :leftover => answer.has_value(x.offset - term * x.denominator, 1, x.denominator)
    :convergent => answer.has_value(top, 0, bottom)
    :period => answer.has_value(expansion.period(), 0, 1)
  }
}

// **The flip that's correct is 1 over the last leftover,** and no other number is.
pub proof fn flip_is_reciprocal(answer: Surd, expansion: Expansion, step: Int) {
  last = true_leftover(expansion.root, step - 1)
  leftover = Value { whole: last.0, roots: 1, denominator: last.1 }

  require step >= 1

  claim is_correct(answer, :flip, expansion, step)
    == answer.value().times(leftover, expansion.root.n).is_integer(1)

  x = true_quotient(expansion.root, step)
  surd.reciprocal_is_unique(answer.value(), expansion.root.n, x.offset, x.denominator, last.1)
}

// Whether no working is left to do: a flip's root is cleared, and a convergent is one fraction.
pub spec fn is_finished(answer: Answer, question: Question) -> Bool {
  match question {
    :flip => not answer.has_root_in_divisor
    :convergent => answer.is_one_fraction and not answer.has_decimal_point
    :term | :leftover | :period => true
  }
}

// Whether an answer could mean something other than the value that was read.
pub spec fn has_two_readings(answer: Answer, question: Question) -> Bool {
  match question {
    :flip | :leftover | :convergent => answer.may_be_mixed_number
    :term => false
    :period => answer.is_one_number_in_brackets
  }
}

pub spec fn earns_mark(
  answer: Answer,
  question: Question,
  expansion: Expansion,
  step: Int,
) -> Bool {
  is_correct(answer.value, question, expansion, step)
    and is_finished(answer, question)
    and not has_two_readings(answer, question)
}

// Whether what the tutor says of this slip is a fact.
pub spec fn Slip.is_true_of(self, answer: Value, expansion: Expansion, step: Int) -> Bool {
  root = expansion.root
  x = true_quotient(root, step)
  term = true_term(root, step)
  number = Value { whole: x.offset, roots: 1, denominator: x.denominator }
  leftover = number.plus(Value.of_integer(-term))
  (last_offset, last_denominator) = true_leftover(root, step - 1)
  last_leftover = Value { whole: last_offset, roots: 1, denominator: last_denominator }
  (due, last, earlier) = (fraction(root, step + 1), fraction(root, step), fraction(root, step - 1))
  k = answer.integer()
  match self {
    :not_flipped => answer.equals(last_leftover)
    :wrong_conjugate => answer.equals(Value { ..number, whole: last_offset })
    :top_lost =>
      answer.equals(Value { ..number, denominator: number.denominator * last_denominator })
    :flip_negated => answer.plus(number).is_integer(0)
    :flip_brackets_missing => answer.equals(Value { ..number, roots: number.denominator })
    :wrong_flip => not answer.equals(number)
    :term_not_whole => not answer.is_whole()
    :term_too_large => answer.is_whole() and not is_below_root(k * x.denominator - x.offset, root.n)
    :term_too_small =>
      answer.is_whole() and is_below_root((k + 1) * x.denominator - x.offset, root.n)
    :nothing_subtracted => answer.equals(number)
    :term_added => answer.equals(number.plus(Value.of_integer(term)))
    :term_not_scaled => answer.equals(Value { ..number, whole: number.whole - term })
    :subtracted_backward => answer.plus(leftover).is_integer(0)
    :sign_lost => answer.equals(Value { ..leftover, whole: -leftover.whole })
    :brackets_missing => answer.equals(Value { ..leftover, roots: leftover.denominator })
    :root_lost => answer.roots == 0
    :wrong_denominator => answer.roots > 0
      and answer.denominator % answer.roots == 0
      and answer.whole == answer.roots * leftover.whole
      and answer.denominator != answer.roots * leftover.denominator
    :wrong_numerator => answer.roots * leftover.denominator == answer.denominator
      and answer.whole * leftover.denominator != leftover.whole * answer.denominator
    :wrong_leftover => not answer.equals(leftover)
    :upside_down => answer.is_ratio(due.1, due.0)
    :last_convergent => answer.is_ratio(last.0, last.1)
    :term_left_out => step >= 2 and answer.is_ratio(last.0 + earlier.0, last.1 + earlier.1)
    :wrong_convergent => not answer.is_ratio(due.0, due.1)
    :period_not_shortest => answer.is_whole() and k > expansion.period() and repeats_every(root, k)
    :period_false => answer.is_whole() and k >= 1 and not repeats_every(root, k)
  }
}

pub spec fn Slip.question(self) -> Question {
  match self {
    :not_flipped | :wrong_conjugate | :top_lost | :flip_negated | :flip_brackets_missing
      | :wrong_flip => :flip
    :term_not_whole | :term_too_large | :term_too_small => :term
    :upside_down | :last_convergent | :term_left_out | :wrong_convergent => :convergent
    :period_not_shortest | :period_false => :period
    else => :leftover
  }
}

// Whether an answer is one of the few kinds that README.md lets off.
pub spec fn Uncounted.is_true_of(
  self,
  answer: Answer,
  question: Question,
  expansion: Expansion,
  step: Int,
) -> Bool {
  value = answer.value.value()
  next = true_quotient(expansion.root, step + 1)
  match self {
    :root_in_divisor => question == :flip
      and answer.has_root_in_divisor
      and is_correct(answer.value, question, expansion, step)
    :rounded_without_root => value.roots == 0
      and question is :flip | :leftover
      and (question == :flip or answer.has_decimal_point or not value.is_whole())
    :rounded_with_root => value.roots != 0
      and question is :flip | :leftover
      and answer.has_decimal_point
      and not is_correct(answer.value, question, expansion, step)
    :already_flipped => question == :leftover
      and value.equals(Value { whole: next.offset, roots: 1, denominator: next.denominator })
    :decimal_convergent => question == :convergent and answer.has_decimal_point
    :mixed_number => question is :flip | :leftover | :convergent and answer.may_be_mixed_number
    :not_one_fraction => question == :convergent
      and not answer.is_one_fraction
      and is_correct(answer.value, question, expansion, step)
    :length_or_term => question == :period and answer.is_one_number_in_brackets
    :thousands_comma => false  // Only a list has commas.
    :not_a_count => question == :period and not (value.is_whole() and value.integer() >= 1)
    :term_for_length => question == :period
      and expansion.period() == 1
      and value.is_integer(true_term(expansion.root, 1))
  }
}

// Whether a verdict is a fact about the answer as it was read.
pub spec fn is_true_verdict(
  verdict: Verdict<Slip>,
  answer: Answer,
  question: Question,
  expansion: Expansion,
  step: Int,
) -> Bool {
  match verdict {
    :right => is_correct(answer.value, question, expansion, step) and is_finished(answer, question)
    :wrong(slip) =>
      slip.question() == question and slip.is_true_of(answer.value.value(), expansion, step)
    :not_counted(reason) => reason.is_true_of(answer, question, expansion, step)
  }
}

pub fn judge(
  answer: Answer,
  question: Question,
  expansion: Expansion,
  step: Size,
) -> Verdict<Slip> {
  proved require question is not :flip | :convergent or step >= 1
  claim (result is :right) == earns_mark(answer, question, expansion, step)
  claim is_true_verdict(result, answer, question, expansion, step)

  // An answer with the right value is never a slip, however it's written.
  claim if is_correct(answer.value, question, expansion, step) { result is not :wrong(_) }

  // Nor is a flip or leftover with a decimal point, which may be the right value rounded.
  claim if question is :flip | :leftover and answer.has_decimal_point { result is not :wrong(_) }

  // What may have a mixed number in it isn't marked by its value as a product.
  claim if question is :flip | :leftover | :convergent and answer.may_be_mixed_number {
    result is :not_counted(:mixed_number)
  }

  // Nor is one number in brackets marked as a length.
  claim if question == :period and answer.is_one_number_in_brackets {
    result is :not_counted(:length_or_term)
  }

  if ambiguity(answer, question) is some(reason) { return :not_counted(reason) }
  match question {
    :flip => judge_flip(answer, expansion, step)
    :term => judge_term(answer, expansion, step)
    :leftover => judge_leftover(answer, expansion, step)
    :convergent => judge_convergent(answer, expansion, step)
    :period => judge_period(answer, expansion)
  }
}

// Returns why an answer can't be judged by its value, if it could mean two things.
fn ambiguity(answer: Answer, question: Question) -> Uncounted? {
  match question {
    :flip | :leftover | :convergent if answer.may_be_mixed_number => :mixed_number
    // The tutor writes the terms that repeat in brackets, so (2) may mean that the term 2 does.
    :period if answer.is_one_number_in_brackets => :length_or_term
    else => none
  }
}

fn judge_flip(answer: Answer, expansion: Expansion, step: Size) -> Verdict<Slip> {
  proved require step >= 1
  claim is_correct(answer.value, :flip, expansion, step)
    == (result is :right | :not_counted(:root_in_divisor))
  claim is_true_verdict(result, answer, :flip, expansion, step)
  claim if answer.value.is_rational() { result is :not_counted(:rounded_without_root) }
  claim if answer.has_decimal_point { result is not :wrong(_) }

  x = expansion.quotient(step)
  if answer.value.equals(x.offset, 1, x.denominator) {
    return if answer.has_root_in_divisor { :not_counted(:root_in_divisor) } else { :right }
  }

  if answer.value.is_rational() { return :not_counted(:rounded_without_root) }
  if answer.has_decimal_point { return :not_counted(:rounded_with_root) }
  :wrong(flip_slip(answer.value, x.offset, x.denominator, expansion.quotient(step - 1).denominator))
}

// Finds the slip in a wrong flip of (√n - offset)/top, which is really (√n + offset)/denominator.
fn flip_slip(answer: Surd, offset: Int, denominator: Int, top: Int) -> Slip {
  if answer.equals(-offset, 1, top) { return :not_flipped }
  if answer.equals(-offset, 1, denominator) { return :wrong_conjugate }
  if answer.equals(offset, 1, denominator * top) { return :top_lost }
  if answer.equals(-offset, -1, denominator) { return :flip_negated }
  if answer.equals(offset, denominator, denominator) { return :flip_brackets_missing }
  :wrong_flip
}

fn judge_term(answer: Answer, expansion: Expansion, step: Size) -> Verdict<Slip> {
  claim result is :right or not is_correct(answer.value, :term, expansion, step)
  claim is_true_verdict(result, answer, :term, expansion, step)

  term = expansion.term(step)
  if answer.value.equals(term, 0, 1) { return :right }
  whole = answer.value.to_whole() else return :wrong(:term_not_whole)
  spec x = true_quotient(expansion.root, step)
  proof compare_with_term(whole.value(), term, x, expansion.root.n)
  proof compare_with_term(whole.value() + 1, term, x, expansion.root.n)
  :wrong(
    if whole.compare(big.Integer.from_int(term)) < 0 { :term_too_small } else { :term_too_large }
  )
}

fn judge_leftover(answer: Answer, expansion: Expansion, step: Size) -> Verdict<Slip> {
  claim result is :right or not is_correct(answer.value, :leftover, expansion, step)
  claim is_true_verdict(result, answer, :leftover, expansion, step)
  claim if answer.has_decimal_point { result is not :wrong(_) }

  x = expansion.quotient(step)
  term = expansion.term(step)
  if answer.value.equals(x.offset - term * x.denominator, 1, x.denominator) { return :right }

  // This can't be marked right, since a lost sign sometimes gives the same number, as for √2.
  next = expansion.quotient(step + 1)
  if answer.value.equals(next.offset, 1, next.denominator) { return :not_counted(:already_flipped) }
  if answer.value.is_rational() and (answer.has_decimal_point or answer.value.to_whole() is none) {
    return :not_counted(:rounded_without_root)
  }

  if answer.has_decimal_point { return :not_counted(:rounded_with_root) }
  :wrong(leftover_slip(answer.value, x.offset, x.denominator, term))
}

// Finds the slip that turns (√n + offset)/denominator - term into this wrong answer.
fn leftover_slip(answer: Surd, offset: Int, denominator: Int, term: Int) -> Slip {
  left = offset - term * denominator
  if answer.is_rational() { return :root_lost }
  if answer.equals(offset, 1, denominator) { return :nothing_subtracted }
  if answer.equals(offset + term * denominator, 1, denominator) { return :term_added }
  if answer.equals(offset - term, 1, denominator) { return :term_not_scaled }
  if answer.equals(-left, -1, denominator) { return :subtracted_backward }
  if answer.equals(-left, 1, denominator) { return :sign_lost }
  if answer.equals(left, denominator, denominator) { return :brackets_missing }
  if has_numerator(answer, left) { return :wrong_denominator }
  if answer.denominator.compare(answer.roots.mul_int(denominator)) == 0 { return :wrong_numerator }
  :wrong_leftover
}

// Whether the answer is √n + offset over some positive whole number.
fn has_numerator(answer: Surd, offset: Int) -> Bool {
  division = answer.denominator.div_rem_floor(answer.roots) else return false
  division.remainder.is_zero()
    and division.quotient.compare(big.Integer.from_int(0)) > 0
    and answer.whole.compare(answer.roots.mul_int(offset)) == 0
}

fn judge_convergent(answer: Answer, expansion: Expansion, step: Size) -> Verdict<Slip> {
  proved require step >= 1
  claim (result is :not_counted(:decimal_convergent)) == answer.has_decimal_point
  claim answer.has_decimal_point
    or is_correct(answer.value, :convergent, expansion, step)
      == (result is :right | :not_counted(:not_one_fraction))
  claim is_true_verdict(result, answer, :convergent, expansion, step)

  if answer.has_decimal_point { return :not_counted(:decimal_convergent) }
  pair = Pair.before(expansion, step)
  due = pair.next(expansion.term(step))
  if answer.value.is_ratio(due.top, due.bottom) {
    return if answer.is_one_fraction { :right } else { :not_counted(:not_one_fraction) }
  }

  if answer.value.is_ratio(due.bottom, due.top) { return :wrong(:upside_down) }
  if answer.value.is_ratio(pair.last.top, pair.last.bottom) { return :wrong(:last_convergent) }
  added = pair.next(1)
  if step >= 2 and answer.value.is_ratio(added.top, added.bottom) { return :wrong(:term_left_out) }
  :wrong(:wrong_convergent)
}

// The verdict is the same at every step, so a student who sees the period early is right too.
fn judge_period(answer: Answer, expansion: Expansion) -> Verdict<Slip> {
  claim every step: Int {
    (result is :right) == is_correct(answer.value, :period, expansion, step)
      and is_true_verdict(result, answer, :period, expansion, step)
  }

  if answer.value.equals(expansion.period(), 0, 1) { return :right }
  length = answer.value.to_whole() else return :not_counted(:not_a_count)
  if length.compare(big.Integer.from_int(0)) <= 0 { return :not_counted(:not_a_count) }

  // √5 is [2; 4, 4, 4, …], so "the period is 4" may be a true statement about its one term.
  if expansion.period() == 1 and answer.value.equals(expansion.term(1), 0, 1) {
    return :not_counted(:term_for_length)
  }

  :wrong(length_slip(length, expansion))
}

// Finds the slip in a length that isn't the period.
pub fn length_slip(length: big.Integer, expansion: Expansion) -> Slip {
  proved require length.value() >= 1

  period = big.Integer.from_int(expansion.period())
  rounds = length.div_rem_floor(period) else panic("a period has at least one term")
  proof multiples_repeat(expansion, length.value())
  if rounds.remainder.is_zero() { :period_not_shortest } else { :period_false }
}

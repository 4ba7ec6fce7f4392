// What the tutor says about a step, and about the period.
import big { Integer }
import ./convergents { Convergent }
import ./expansion {
  Expansion, first_leftover_returns, multiples_repeat, repeats_every, true_leftover, true_quotient,
  true_term,
}
import ./grading { Question, Slip, Uncounted, is_correct }
import ./isqrt
import ./list_grading { ListSlip }
import ./notation { Unreadable }
import ./recurrence { Quotient, is_below_root }
import ./surd { Surd }
import ./term_list { TermList }

// A step takes `term` away from (√n + offset)/denominator.
pub type Step {
  pub readonly expansion: read Expansion,
  pub readonly number: Size,
  pub readonly n: Int,
  pub readonly floor: Int,
  pub readonly offset: Int,
  pub readonly denominator: Int,
  pub readonly term: Int,
}
  claim @n == @expansion.root.n and @floor == @expansion.root.floor
  claim Quotient { offset: @offset, denominator: @denominator }
    == true_quotient(@expansion.root, @number)
  claim @term == true_term(@expansion.root, @number)

pub fn Step.of(expansion: Expansion, number: Size) -> Step {
  claim result.expansion == expansion and result.number == number

  x = expansion.quotient(number)
  Step {
    expansion,
    number,
    n: expansion.root.n,
    floor: expansion.root.floor,
    offset: x.offset,
    denominator: x.denominator,
    term: expansion.term(number),
  }
}

pub fn Step.quotient(self) -> Text { Surd.of(@offset, 1, @denominator).text(@n) }

pub fn Step.leftover(self) -> Text { @leftover_value().text(@n) }

fn Step.leftover_value(self) -> Surd {
  // The answer that the tutor shows is one that it would mark right.
  claim is_correct(result, :leftover, @expansion, @number)

  Surd.of(@offset - @term * @denominator, 1, @denominator)
}

pub fn Step.previous(self) -> Step { Step.of(@expansion, @number - 1) }

// Opens the step, and shows how its number comes from the last leftover.
pub fn Step.heading(self) -> Text {
  if @number == 0 { return "Step 0. Start with √{@n}." }
  "Step {@number}. Flip what was left: {@flip_working()}"
}

// Opens the step, and leaves the flip to the student.
pub fn Step.heading_by_hand(self) -> Text {
  "Step {@number}. Flip {@previous().leftover()}, and clear the root from the denominator."
}

// The last leftover upside down, with its root still in the denominator.
pub fn Step.upturned(self) -> Text { "{@previous().denominator}/(√{@n} - {@offset})" }

// Gives a question's answer, once the student has found it or asked to be shown.
pub fn Step.state_answer(self, question: Question) -> Text {
  match question {
    :flip => @flip_working()
    :term => "{@quotient()} is between {@term} and {@term + 1}, so the term is {@term}."
    :leftover => @state_leftover()
    :convergent => @state_convergent()
    :period => conclusion(@expansion)
  }
}

fn Step.flip_working(self) -> Text {
  top = @previous().denominator
  cleared = if top == 1 { "" } else { " = {top}(√{@n} + {@offset})/{@n - @offset * @offset}" }
  "{@upturned()}{cleared} = {@quotient()}"
}

fn Step.state_leftover(self) -> Text {
  answer = "{@leftover()} is left over."
  if @number == 0 { return answer }
  "{answer}\nSo far √{@n} = [{@floor}; {list_terms(@expansion, @number)}, …]"
}

fn Step.state_convergent(self) -> Text {
  Convergent { top, bottom, gap } = Convergent.of(convergents.at_step(@expansion, @number), @n)
  "The convergent is {top}/{bottom}, and {top}² - {@n} × {bottom}² = {gap}."
}

// Says where an answer went wrong.
pub fn Step.explain(self, slip: Slip, answer: Surd) -> Text {
  proved require slip.is_true_of(answer.value(), @expansion, @number)

  typed = answer.text(@n)
  match slip {
    :not_flipped => "That's what was left over. Work out 1 over it."
    :wrong_conjugate => "Check the sign: the conjugate of √{@n} - {@offset} is √{@n} + {@offset}."
    :top_lost => "You lost the {@previous().denominator} on top of {@upturned()}."
    :flip_negated => "That's negative. The denominator is {@n} - {@offset}², and not the reverse."
    :wrong_flip => "I read {typed}, which isn't 1 over {@previous().leftover()}."
    :term_not_whole => "A term is a whole number: {@quotient()} rounded down."
    :term_too_large => "Too large. {@quotient()} is below {typed}, {@reason(whole_number(answer))}."
    :term_too_small => {
      above = whole_number(answer).add_int(1)
      "Too small. {@quotient()} is above {above}, {@reason(above)}."
    }
    :nothing_subtracted => "That's the number you started with. Take the term {@term} away."
    :term_added => "You added the term {@term}. Take it away instead."
    :term_not_scaled =>
      "You took {@term} from the numerator, but {@term} is {@term * @denominator}/{@denominator}."
    :subtracted_backward => "That's negative. Take the term from the number, and not the reverse."
    :sign_lost => "Check the sign of {@offset} - {@term * @denominator} in the numerator."
    :brackets_missing | :flip_brackets_missing =>
      "Put the numerator in brackets, or only its last part gets divided."
    :root_lost => "The √{@n} has gone missing. Taking a whole number away can't remove it."
    :wrong_denominator =>
      "I read {typed}. Check the denominator: taking a whole number away doesn't change it."
    :wrong_numerator => "I read {typed}. The √{@n} part is right, so check the number beside it."
    :wrong_leftover => "I read {typed}, which isn't {@quotient()} - {@term}."
    :upside_down => "That's upside down."
    :last_convergent => "That's the last step's convergent. Use the term {@term} too."
    :term_left_out =>
      "Multiply the last convergent's top and bottom by the term {@term} before you add."
    :wrong_convergent => "I read {typed}, which isn't what the terms so far come to."
    :period_not_shortest =>
      "The terms do repeat every {typed}, but they repeat sooner than that too."
    :period_false => @refutation_text(@refute_period(whole_number(answer)))
  }
}

// Says where a list of terms went wrong.
pub fn Step.explain_list(self, slip: ListSlip, list: TermList) -> Text {
  proved require slip.is_true_of(list, @expansion, @number)

  // The reply is put together without looking at any step that she hasn't reached.
  claim before Expansion.term(_, step) { step <= @number }
  claim before Expansion.quotient(_, step) { step <= @number }

  match slip {
    :term_differs(step, written) =>
      "No. Step {step} gave the term {@expansion.term(step)}, but you wrote {written}."
    :wrong_length(length_slip) => @explain(length_slip, Surd.of(list.repeating.size, 0, 1))
    :past_her_steps => "No. That fits the steps you've done, but it isn't exactly one round of the part that repeats."
  }
}

fn whole_number(answer: Surd) -> Integer {
  proved require answer.value().is_whole()
  claim result.value() == answer.value().integer()

  answer.to_whole() else panic("only a whole number makes this slip")
}

// What shows that a length isn't a period.
type Refutation =
  | terms_differ(first: Int, term: Int, second: Int, later: Int)
  | leftovers_differ(step: Size)
  | beyond_her_steps

// Refutes a length from the steps that the student has done, if they're enough.
fn Step.refute_period(self, claimed: Integer) -> Refutation {
  spec root = @expansion.root
  proved require claimed.value() >= 1 and not repeats_every(root, claimed.value())
  claim match result {
    :terms_differ(first, term, second, later) => 1 <= first
      and second == first + claimed.value()
      and second <= @number
      and term == true_term(root, first)
      and later == true_term(root, second)
      and term != later
    :leftovers_differ(step) => step == claimed.value()
      and step <= @number
      and true_leftover(root, step) != true_leftover(root, 0)
    :beyond_her_steps => claimed.value() > @number
  }

  length = claimed.to_int() else return :beyond_her_steps
  if length > @number { return :beyond_her_steps }
  for first in 1..=@number - length {
    term = @expansion.term(first)
    later = @expansion.term(first + length)
    if term != later { return :terms_differ(first, term, first + length, later) }
  }

  // A false length isn't a multiple of the period, so it doesn't bring step 0's leftover back.
  proof {
    multiples_repeat(@expansion, length)
    first_leftover_returns(@expansion, length)
  }

  :leftovers_differ(length)
}

fn Step.refutation_text(self, refutation: Refutation) -> Text {
  match refutation {
    :terms_differ(first, term, second, later) =>
      "No. Step {first} gave the term {term}, but step {second} gave {later}."
    :leftovers_differ(step) => "No. Terms can mislead, so compare leftovers: step 0 left "
      + "{Step.of(@expansion, 0).leftover()}, but step {step} left "
      + "{Step.of(@expansion, step).leftover()}."
    :beyond_her_steps =>
      "No, that isn't the period. It's also more steps than you've done since step 0."
  }
}

// Comparing the step's number with a whole number comes down to comparing √n with a bound.
type Comparison =
  | root_is_positive
  | root_is_above(bound: Integer, square: Integer)
  | root_is_below(bound: Integer, square: Integer)

fn Step.compare(self, whole: Integer) -> Comparison {
  spec exact = whole.value() * @denominator - @offset
  claim match result {
    :root_is_positive => exact <= 0
    :root_is_above(bound, square) =>
      bound.value() == exact > 0 and square.value() == exact * exact < @n
    :root_is_below(bound, square) =>
      bound.value() == exact > 0 and square.value() == exact * exact > @n
  }

  // So the reason that's given for "too large" or "too small" never points the other way.
  claim (result is :root_is_below(_, _)) == not is_below_root(exact, @n)

  bound = whole.mul_int(@denominator).sub_int(@offset)
  if bound.compare(Integer.from_int(0)) <= 0 { return :root_is_positive }

  square = bound.mul(bound)
  proof isqrt.root_is_irrational(@n, @floor, exact, 1)
  if square.compare(Integer.from_int(@n)) < 0 {
    :root_is_above(bound, square)
  } else {
    :root_is_below(bound, square)
  }
}

fn Step.reason(self, whole: Integer) -> Text {
  (order, bound, squared) = match @compare(whole) {
    :root_is_positive => return "as √{@n} is positive"
    :root_is_above(bound, square) => (">", "{bound}", "{bound}² is only {square}")
    :root_is_below(bound, square) => ("<", "{bound}", "{bound}² is {square}")
  }

  if @number == 0 { "as {squared}" } else { "as √{@n} {order} {bound} ({squared})" }
}

pub fn Step.why_uncounted(self, reason: Uncounted) -> Text {
  match reason {
    :root_in_divisor => "That's equal, but a root is still in a denominator."
    :rounded_without_root =>
      "No decimal or plain fraction is exact here. Keep √{@n} in your answer."
    :rounded_with_root => "That isn't exactly right. Write it without decimals."
    :already_flipped => "That's the leftover flipped. First give me {@quotient()} - {@term} itself."
    :decimal_convergent => "Decimals aren't marked here. Write one fraction."
    :mixed_number => "That could be a product or a mixed number. Write one fraction."
    :not_one_fraction => "That's equal. Now write it as one fraction."
    :length_or_term => "That could be a length or a term. Type a length without brackets."
    :thousands_comma => "If a comma marks thousands, leave it out. If not, put a space after it."
    :not_a_count => ask_for_period
    :term_for_length => "If you mean that the term {@term} repeats, tell me how many terms that is."
  }
}

pub const ask_for_period =
  "Type how many terms repeat, or list them with commas, or Enter to go on."

// Gives the period, and the reason why it is one.
fn conclusion(expansion: Expansion) -> Text {
  first = Step.of(expansion, 0)
  period = expansion.period()
  "The period is {period}: step {period} leaves {first.leftover()}, just as step 0 did.\n"
    + "√{first.n} = [{first.term}; ({list_terms(expansion, period)})], "
    + "where the part in round brackets repeats forever."
}

// Lists the terms of steps 1 to `last`, or just the two ends of a long run.
fn list_terms(expansion: Expansion, last: Size) -> Text {
  if last <= 60 { return join_terms(expansion, 1, last) }
  "{join_terms(expansion, 1, 20)}, …{last - 40} more…, {join_terms(expansion, last - 19, last)}"
}

fn join_terms(expansion: Expansion, first: Size, last: Size) -> Text {
  List.filled_by(last + 1 - first, at => "{expansion.term(first + at)}").join(", ")
}

pub fn why_unreadable(reason: Unreadable, n: Int) -> Text {
  match reason {
    :syntax => "I can't read that. Write a number, or something like (sqrt({n}) - 5)/9."
    :ambiguous => "I could read that in two ways. Add brackets or a * to say which."
    :ambiguous_brackets =>
      "[ ] and \{ } can mean a number's parts. Work those out yourself, and group with ( )."
    :ambiguous_decimal => "That could be a product or a recurring decimal. Use a * or a fraction."
    :divides_by_zero => "That divides by zero."
    :unrelated_root => "I can't compare that root with √{n}. Write your answer using √{n}."
    :too_deep => "That's nested too deeply for me to read."
  }
}

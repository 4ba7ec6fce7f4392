// A lesson on one number: which question is open, and the score so far.
part lesson_spec

import ./convergents
import ./expansion { Expansion }
import ./grading { Question, Verdict, earns_mark, has_two_readings, is_correct }
import ./hints
import ./list_grading { gives_period }
import ./notation { Answer, Unreadable }
import ./score { Score }
import ./term_list { TermList }
import ./wording { Step }

pub type Lesson {
  pub readonly expansion: Expansion,
  pub readonly is_by_hand: Bool,  // The student does the flips and the convergents too.
  pub readonly step: Size = 0,
  pub readonly question: Question = :term,
  pub readonly score: Score = Score {},
  pub readonly is_over: Bool = false,
  has_had_nudge: Bool = false,  // This is for the open question.
}
  // Step 0 isn't part of the cycle, so it has no question about the period.
  claim @question != :period or @step >= 1

  // Nor does it have a flip or a convergent, which are only asked for by hand.
  claim @question is not :flip | :convergent or (@is_by_hand and @step >= 1)

  // A lesson stays on its question or goes on to the next, and its number and its mode never
  // change.
  claim every pub method {
    @expansion == old @expansion
      and @is_by_hand == old @is_by_hand
      and (@place() == (old self).place() or @place() == (old self).next_place())
  }

  // No flip, term, leftover or convergent is skipped. Each one that's passed was either answered or
  // shown.
  claim every pub method { @unaccounted_for() == (old self).unaccounted_for() }

spec fn Lesson.place(self) -> (Int, Question) { (@step, @question) }

spec fn Lesson.next_place(self) -> (Int, Question) {
  match @question {
    :flip => (@step, :term)
    :term => (@step, :leftover)
    :leftover if @step >= 1 => (@step, if @is_by_hand { :convergent } else { :period })
    :convergent => (@step, :period)
    :leftover | :period => (@step + 1, if @is_by_hand { :flip } else { :term })
  }
}

// The questions that are behind the student, less those answered or shown. A period that she put
// off isn't one of them.
spec fn Lesson.unaccounted_for(self) -> Int {
  per_step = if @is_by_hand { 4 } else { 2 }
  through_this_step = 2 + per_step * @step
  to_come = match @question {
    :flip => 4
    :term => if @is_by_hand and @step >= 1 { 3 } else { 2 }
    :leftover => if @is_by_hand and @step >= 1 { 2 } else { 1 }
    :convergent => 1
    :period => 0
  }

  behind = through_this_step - to_come + if @is_over { 1 } else { 0 }
  behind - @score.right() - @score.shown()
}

pub fn Lesson.new(take expansion: Expansion, is_by_hand: Bool) -> Lesson {
  claim result.expansion == old expansion and result.is_by_hand == is_by_hand
  claim result.place() == (0, :term) and result.score == Score {} and not result.is_over

  Lesson { expansion, is_by_hand }
}

// How many terms the student has been through. Once she has the period she knows them all, so a
// short lesson is made up to eight, which is enough to see the convergents close in.
pub fn Lesson.terms_known(self) -> Size {
  if @is_over { return max(@step + 1, 8) }
  if @question is :flip | :term { @step } else { @step + 1 }
}

// Whether the open question is for a convergent that's too large to ask for.
pub fn Lesson.is_cut_short(self) -> Bool {
  claim result
    == (@question == :convergent and convergents.is_too_large(@expansion.root, @step + 1))

  @question == :convergent and convergents.at_step(@expansion, @step).is_too_large()
}

fn Lesson.current(self) -> Step { Step.of(@expansion, @step) }

fn Lesson.instructions(self) -> Text {
  n = @expansion.root.n
  by_hand = "From step 1 on, you also give the flip, with no root in its denominator, and the\n"
    + "convergent, as one fraction.\n"
  """
    At each step, give the term (the whole part) and then exactly what's left over.
    Write √{n} as sqrt({n}) or just r, as in (r - 5)/9. Any equal form will do.
    {if @is_by_hand { by_hand } else { "" }}You can also type hint, show (for the answer), help or quit.
    """
}

pub fn Lesson.opening(self) -> Text { "{@instructions()}\n\n{@current().heading()}" }

pub fn Lesson.prompt(self) -> Text {
  // A convergent that's too large is never asked for.
  proved require @question != :convergent
    or not convergents.is_too_large(@expansion.root, @step + 1)

  match @question {
    :flip => "Flipped? "
    :term => "Term (the whole part)? "
    :leftover => "What's left over? "
    :convergent => "Convergent? "
    :period => "Has the pattern come around? Type its length, or Enter if not: "
  }
}

// Takes a line that the student typed, and returns what the tutor says to it. The words that its
// claims use are defined in lesson_spec.stet.
pub fn Lesson.respond(edit self, typed: Str) -> Text {
  proved require not @is_over
  spec was = old self
  spec is_hint = typed is "hint" | "h" | "?"
  spec is_no = was.question == :period and typed is "" | "n" | "no" | "not yet"
  spec is_yes = was.question == :period and typed is "y" | "yes"
  spec is_command = typed is "help" | "show" or is_hint or is_no or is_yes

  // **The score.** Each mark, slip, show and hint counts once, under the open question's kind.
  claim @score.right() == was.score.right() + if gave_correct_answer(was) { 1 } else { 0 }
  claim @score.slips() == was.score.slips() + if was_judged_wrong() { 1 } else { 0 }
  claim @score.shown() == was.score.shown() + if typed == "show" { 1 } else { 0 }
  claim @score.hints() == was.score.hints() + if is_hint { 1 } else { 0 }
  claim every other: Question {
    other == was.question or @score.of(other) == was.score.of(other)
  }

  // Only a wrong value costs a mark, and not if it may be rounded or could mean two things.
  claim @score.slips() == was.score.slips() or gave_wrong_value(was)
  claim if gave_decimal(was) or gave_thousands_comma() { @score.slips() == was.score.slips() }
  claim if gave_two_readings(was) { @score == was.score }

  // **The order.** The question stays open until it's answered, shown, or for the period, put off.
  claim @is_over == (was.question == :period and (gave_correct_answer(was) or typed == "show"))
  claim (@place() != was.place() or @is_over)
    == (gave_correct_answer(was) or typed == "show" or is_no)

  // **The calls,** which tie those claims to what was typed. Any line but a command is read just as
  // it stands: for the period as a list, and if it isn't one, as a number.
  claim term_list.read.calls.size == if was.question == :period and not is_command { 1 } else { 0 }
  claim notation.read.calls.size == if is_command or gave_list() { 0 } else { 1 }
  claim before term_list.read(text) { text == typed }
  claim before notation.read(text, n) { text == typed and n == old @expansion.root.n }

  // Whatever is read is judged once, against the open question.
  claim list_grading.judge_list.calls.size == if gave_list() { 1 } else { 0 }
  claim grading.judge.calls.size == if notation.read returned _ { 1 } else { 0 }
  claim before list_grading.judge_list(list, expansion, done) {
    just_read_list(list) and (expansion, done) == old (@expansion, @step)
  }

  claim before grading.judge(answer, question, expansion, step) {
    just_read(answer) and (question, expansion, step) == old (@question, @expansion, @step)
  }

  match typed {
    "help" => @instructions()
    "hint" | "h" | "?" => @hint()
    "show" => @show()
    "" | "n" | "no" | "not yet" if @question == :period => @decline_period()
    "y" | "yes" if @question == :period => wording.ask_for_period
    else => @mark(typed)
  }
}

fn Lesson.hint(edit self) -> Text {
  @score.of(@question).hints += 1
  if replace(edit @has_had_nudge, true) { return hints.working(@question, @current()) }
  hints.nudge(@question, @current())
}

fn Lesson.show(edit self) -> Text {
  @score.of(@question).shown += 1
  @move_on()
}

fn Lesson.mark(edit self, typed: Str) -> Text {
  verdict = @judge(typed) catch Unreadable(reason) {
    if @question == :period { return not_counted(wording.ask_for_period) }
    return not_counted(wording.why_unreadable(reason, @expansion.root.n))
  }

  match take verdict {
    :right => {
      @score.of(@question).right += 1
      "Right. {@move_on()}"
    }
    :wrong(explanation) => {
      @score.of(@question).slips += 1
      explanation
    }
    :not_counted(reason) => not_counted(@current().why_uncounted(reason))
  }
}

// Reads a line as an answer to the open question, and returns its verdict with any slip in words.
fn Lesson.judge(self, typed: Str) -> Verdict<Text> {
  if @question == :period and term_list.read(typed) is some(list) {
    return match list_grading.judge_list(list, @expansion, @step) {
      :right => :right
      :wrong(slip) => :wrong(@current().explain_list(slip, list))
      :not_counted(reason) => :not_counted(reason)
    }
  }

  answer = notation.read(typed, @expansion.root.n)
  match grading.judge(answer, @question, @expansion, @step) {
    :right => :right
    :wrong(slip) => :wrong(@current().explain(slip, answer.value))
    :not_counted(reason) => :not_counted(reason)
  }
}

fn not_counted(reason: Str) -> Text { "{reason} (Not counted.)" }

// States the answer to the open question, and opens the next.
fn Lesson.move_on(edit self) -> Text {
  claim @score == old @score
  claim @expansion == old @expansion and @is_by_hand == old @is_by_hand
  claim @is_over == (old @is_over or old @question == :period)
  claim @place()
    == if old @question == :period { (old self).place() } else { (old self).next_place() }

  answer = @current().state_answer(@question)
  @has_had_nudge = false
  match @question {
    :flip => @question = :term
    :term => @question = :leftover
    :leftover if @step == 0 => return "{answer}\n{@next_step()}"
    :leftover if @is_by_hand => @question = :convergent
    :leftover | :convergent => @question = :period
    :period => @is_over = true
  }

  answer
}

// Waiting to see more terms is never a slip, even once the pattern has come around.
fn Lesson.decline_period(edit self) -> Text {
  if not @expansion.has_come_around(@step) { return @next_step() }
  "On we go, but look back: one of your leftovers has already come up again.\n{@next_step()}"
}

fn Lesson.next_step(edit self) -> Text {
  @step += 1
  @question = if @is_by_hand { :flip } else { :term }
  @has_had_nudge = false
  "\n{if @is_by_hand { @current().heading_by_hand() } else { @current().heading() }}"
}

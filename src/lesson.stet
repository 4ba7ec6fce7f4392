// A lesson on one number: which question is open, and the score so far.
import ./expansion { Expansion }
import ./grading { Question, is_correct }
import ./hints
import ./notation { Unreadable }
import ./surd { Surd }
import ./wording { Step }

pub data Score { right: Size = 0, slips: Size = 0, shown: Size = 0, hints: Size = 0 }

// Each slip and each answer that was shown counts against the grade. Hints are free.
pub fn Score.grade(self) -> Text {
  marked = @right + @slips + @shown
  if marked == 0 { return "There's nothing to grade." }

  "Grade: {@right} right out of {marked} ({100 * @right / marked}%), with "
    + "{@slips.with_noun("slip")}, {@shown.with_noun("answer")} shown and {@hints.with_noun("hint")}."
}

pub type Lesson {
  pub readonly expansion: Expansion,
  pub readonly step: Size = 0,
  pub readonly question: Question = :term,
  pub readonly score: Score = Score {},
  pub readonly is_over: Bool = false,
  has_had_nudge: Bool = false,  // This is for the open question.
}

pub fn Lesson.new(take expansion: Expansion) -> Lesson { Lesson { expansion } }

// How many terms the student has been through. Once she has the period she knows them all, so a
// short lesson is made up to eight, which is enough to see the convergents close in.
pub fn Lesson.terms_known(self) -> Size {
  if @is_over { return max(@step + 1, 8) }
  if @question == :term { @step } else { @step + 1 }
}

fn Lesson.current(self) -> Step { Step.of(@expansion, @step) }

fn Lesson.instructions(self) -> Text {
  n = @expansion.root.n
  """
    At each step, give the term (the whole part) and then exactly what's left over.
    Write √{n} as sqrt({n}) or just r, as in (r - 5)/9. Any equal form will do.
    You can also type hint, show (for the answer), help or quit.
    """
}

pub fn Lesson.opening(self) -> Text { "{@instructions()}\n\n{@current().heading()}" }

pub fn Lesson.prompt(self) -> Text {
  match @question {
    :term => "Term (the whole part)? "
    :leftover => "What's left over? "
    :period => "Has the pattern come around? Type its length, or Enter if not: "
  }
}

// Takes a line that the student typed, and returns what the tutor says to it.
pub fn Lesson.respond(edit self, typed: Str) -> Text {
  match typed {
    "help" => @instructions()
    "hint" | "h" | "?" => @hint()
    "show" => @show()
    "" | "n" | "no" | "not yet" if @question == :period => @decline_period()
    "y" | "yes" if @question == :period => wording.ask_for_count
    else => @read_and_mark(typed)
  }
}

fn Lesson.hint(edit self) -> Text {
  @score.hints += 1
  if replace(edit @has_had_nudge, true) { return hints.working(@question, @current()) }
  hints.nudge(@question, @current())
}

fn Lesson.show(edit self) -> Text {
  @score.shown += 1
  @move_on()
}

fn Lesson.read_and_mark(edit self, typed: Str) -> Text {
  n = @expansion.root.n
  answer = notation.read(typed, n) catch Unreadable(reason) {
    if @question == :period { return not_counted(wording.ask_for_count) }
    return not_counted(wording.why_unreadable(reason, n))
  }

  @mark(answer)
}

fn not_counted(reason: Str) -> Text { "{reason} (Not counted.)" }

fn Lesson.mark(edit self, answer: Surd) -> Text {
  spec was_correct = is_correct(answer, old @question, old @expansion, old @step)

  // A correct answer earns its mark, and never counts as a slip.
  claim if was_correct {
    @score.right == old @score.right + 1 and @score.slips == old @score.slips
  }

  // Any other earns nothing, and leaves the question open.
  claim if not was_correct {
    @score.right == old @score.right and @question == old @question and @step == old @step
  }

  // The only answer that ends the lesson is the true period.
  claim @is_over == (old @is_over or (was_correct and old @question == :period))

  match grading.judge(answer, @question, @expansion, @step) {
    :right => {
      @score.right += 1
      "Right. {@move_on()}"
    }
    :wrong(slip) => {
      @score.slips += 1
      @current().explain(slip, answer)
    }
    :not_counted(misunderstanding) => not_counted(@current().clarify(misunderstanding))
  }
}

// States the answer to the open question, and opens the next.
fn Lesson.move_on(edit self) -> Text {
  claim @score == old @score

  @has_had_nudge = false
  step = Step.of(@expansion, @step)
  match @question {
    :term => {
      @question = :leftover
      "{step.quotient()} is between {step.term} and {step.term + 1}, so the term is {step.term}."
    }
    :leftover => {
      answer = "{step.leftover()} is left over."
      if @step == 0 { return "{answer}\n{@next_step()}" }
      @question = :period
      "{answer}\n{step.terms_so_far()}"
    }
    :period => {
      @is_over = true
      wording.conclusion(@expansion)
    }
  }
}

// Waiting to see more terms is never a slip, even once the pattern has come around.
fn Lesson.decline_period(edit self) -> Text {
  if not @expansion.has_come_around(@step) { return @next_step() }
  "On we go, but look back: one of your leftovers has already come up again.\n{@next_step()}"
}

fn Lesson.next_step(edit self) -> Text {
  @step += 1
  @question = :term
  @has_had_nudge = false
  "\n{@current().heading()}"
}

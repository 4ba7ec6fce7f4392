// A lesson on one number: which question is open, and the score so far.
import ./expansion { Expansion }
import ./grading { Question, is_correct }
import ./notation { Unreadable }
import ./surd { Surd }
import ./wording { Step }

pub data Score { right: Size = 0, slips: Size = 0 }

pub type Lesson {
  pub readonly expansion: Expansion,
  pub readonly step: Size = 0,
  pub readonly question: Question = :term,
  pub readonly score: Score = Score {},
}

pub fn Lesson.new(take expansion: Expansion) -> Lesson { Lesson { expansion } }

fn Lesson.current(self) -> Step { Step.of(@expansion, @step) }

pub fn Lesson.opening(self) -> Text { @current().heading() }

pub fn Lesson.prompt(self) -> Text {
  match @question {
    :term => "Term (the whole part)? "
    :leftover => "What's left over? "
  }
}

// Takes a line that the student typed, and returns what the tutor says to it.
pub fn Lesson.respond(edit self, typed: Str) -> Text {
  n = @expansion.root.n
  answer = notation.read(typed, n) catch Unreadable(reason) {
    return not_counted(wording.why_unreadable(reason, n))
  }

  @mark(answer)
}

fn not_counted(reason: Str) -> Text { "{reason} (Not counted.)" }

fn Lesson.mark(edit self, answer: Surd) -> Text {
  spec was_correct = is_correct(answer, old @question, old @expansion, old @step)

  // A correct answer earns its mark, and never counts as a slip.
  claim if was_correct {
    @score.right == old @score.right + 1 and @score.slips == old @score.slips
  }

  // Any other earns nothing, and leaves the question open.
  claim if not was_correct {
    @score.right == old @score.right and @question == old @question and @step == old @step
  }

  match grading.judge(answer, @question, @expansion, @step) {
    :right => {
      @score.right += 1
      "Right. {@move_on()}"
    }
    :wrong(slip) => {
      @score.slips += 1
      @current().explain(slip, answer)
    }
    :not_counted(misunderstanding) => not_counted(@current().clarify(misunderstanding))
  }
}

// States the answer to the open question, and opens the next.
fn Lesson.move_on(edit self) -> Text {
  claim @score == old @score

  step = @current()
  match @question {
    :term => {
      @question = :leftover
      "{step.quotient()} is between {step.term} and {step.term + 1}, so the term is {step.term}."
    }
    :leftover => "{step.leftover()} is left over.\n{@next_step()}"
  }
}

fn Lesson.next_step(edit self) -> Text {
  @step += 1
  @question = :term
  "\n{@current().heading()}"
}

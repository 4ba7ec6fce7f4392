// The score, which is kept for each kind of question. Its totals are never stored, so they can't
// disagree with their parts.
import ./grading { Question }

pub data Tally { right: Size = 0, slips: Size = 0, shown: Size = 0, hints: Size = 0 }

// Each slip and each answer that was shown counts against the grade. Hints are free.
fn Tally.marked(self) -> Int { @right + @slips + @shown }

fn Tally.plus(self, other: Tally) -> Tally {
  Tally {
    right: @right + other.right,
    slips: @slips + other.slips,
    shown: @shown + other.shown,
    hints: @hints + other.hints,
  }
}

pub data Score {
  flips: Tally = Tally {},
  terms: Tally = Tally {},
  leftovers: Tally = Tally {},
  convergents: Tally = Tally {},
  period: Tally = Tally {},
}

pub fn Score.of(self, question: Question) -> edit Tally {
  match question {
    :flip => @flips
    :term => @terms
    :leftover => @leftovers
    :convergent => @convergents
    :period => @period
  }
}

pub spec fn Score.right(self) -> Int { Question.all.sum(question => @of(question).right) }
pub spec fn Score.slips(self) -> Int { Question.all.sum(question => @of(question).slips) }
pub spec fn Score.shown(self) -> Int { Question.all.sum(question => @of(question).shown) }
pub spec fn Score.hints(self) -> Int { Question.all.sum(question => @of(question).hints) }

pub fn Score.total(self) -> Tally {
  // The grade's first line adds up the same tallies that its second line lists.
  claim result.right == @right() and result.slips == @slips()
  claim result.shown == @shown() and result.hints == @hints()

  @flips.plus(@terms).plus(@leftovers).plus(@convergents).plus(@period)
}

pub fn Score.grade(self) -> Text {
  total = @total()
  if total.marked() == 0 { return "There's nothing to grade." }

  "Grade: {total.right} right out of {total.marked()} ({100 * total.right / total.marked()}%), "
    + "with {total.slips.with_noun("slip")}, {total.shown.with_noun("answer")} shown and "
    + "{total.hints.with_noun("hint")}."
}

// The grade's second line, or none if there's nothing to grade.
pub fn Score.by_question(self) -> Text? {
  parts = Question.all
    .filter(question => @of(question).marked() > 0)
    .map(question => "{question.label} {@of(question).right} of {@of(question).marked()}")
  if parts.is_empty() { none } else { "By question: {parts.join(", ")}." }
}

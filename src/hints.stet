// Each question has two hints: a nudge that gives the method, and then most of the working.
import ./convergents { Pair }
import ./grading { Question }
import ./wording { Step }

pub fn nudge(question: Question, step: Step) -> Text {
  match question {
    :flip => "Turn it upside down, and multiply top and bottom by the new bottom's conjugate."
    :term if step.number == 0 => "Find the largest whole number whose square is at most {step.n}."
    :term => "Put {step.floor} in place of √{step.n}, and round the result down."
    :leftover if step.denominator == 1 => "Take the term away, and leave √{step.n} as it is."
    :leftover => "Write the term as a fraction over {step.denominator}, and take it away."
    :convergent if step.number == 1 =>
      "Add 1 over this term to step 0's term, and make one fraction."
    :convergent => "Multiply the last convergent's top by the term, and add the top before it. Do the bottoms alike."
    :period => "Compare leftovers, not terms. Once a leftover comes back, all that follows repeats."
  }
}

pub fn working(question: Question, step: Step) -> Text {
  match question {
    :flip => {
      top = step.previous().denominator
      cleared = "(√{step.n} + {step.offset})/({step.n} - {step.offset}²)"
      "{step.upturned()} is {if top == 1 { "" } else { "{top}" }}{cleared}. Tidy that up."
    }
    :term if step.number == 0 => {
      above = step.floor + 1
      "{step.floor}² is {step.floor * step.floor}, and {above}² is {above * above}."
    }
    :term => {
      low = step.floor + step.offset
      "{step.quotient()} is between {over("{low}", step)} and {over("{low + 1}", step)}."
    }
    :leftover if step.denominator == 1 => "Write down {step.quotient()} - {step.term}."
    :leftover => {
      top = "(√{step.n} + {step.offset} - {step.term * step.denominator})"
      "Tidy up {over(top, step)}."
    }
    :convergent => {
      Pair { last, earlier } = Pair.before(step.expansion, step.number)
      top = "{step.term} × {last.top} + {earlier.top}"
      if step.number == 1 { return "Work out ({top})/{step.term}." }
      "Work out ({top})/({step.term} × {last.bottom} + {earlier.bottom})."
    }
    :period => {
      if not step.expansion.has_come_around(step.number) {
        return "No leftover has come back yet, so keep going."
      }

      period = step.expansion.period()
      "Step {period} left what step 0 did. Count the terms from step 1 to step {period}."
    }
  }
}

fn over(top: Str, step: Step) -> Text {
  if step.denominator == 1 { top } else { "{top}/{step.denominator}" }
}

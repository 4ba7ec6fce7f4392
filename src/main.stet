// roots NUMBER
import cli
import io
import system
import ./console { LineTooLong, ask, say }
import ./convergents
import ./expansion { Expansion, PeriodTooLong }
import ./isqrt { RootError }
import ./lesson { Lesson }
import ./recurrence { PerfectSquare, Radicand, Root }

// Walks you through the continued fraction of a square root.
data Options { number: Radicand }

Options is cli.Cli { number as "NUMBER" }

fn teach(edit lesson: Lesson) {
  say(lesson.opening())
  while not lesson.is_over and ask(lesson.prompt()) is some(typed) { say(lesson.respond(typed)) }
}

data ConvergentsTooLarge {}

fn sum_up(lesson: Lesson) {
  fractions = convergents.first(lesson.expansion, lesson.terms_known())
  if not fractions.is_empty() {
    say("\n{convergents.report(fractions, lesson.expansion.root.n)}")
  }

  say("\n{lesson.score.grade()}")
  if fractions.size < lesson.terms_known() { fail ConvergentsTooLarge {} }
}

fn run(options: Options) {
  var lesson = Lesson.new(Expansion.of(Root.of(options.number)))
  teach(edit lesson)
  sum_up(lesson)
}

fn main() -> u8 {
  options = cli.read<Options>("roots") catch e { return cli.report(e) }
  run(options) catch e {
    message = match e {
      PerfectSquare(_) => "That's a perfect square."
      PeriodTooLong(_) => "That root's period has over {expansion.max_period.with_commas()} terms, which is too large to handle."
      LineTooLong(_) => "That answer is too large to handle."
      ConvergentsTooLarge(_) => "The next convergent has over {convergents.max_digits.with_commas()} digits, which is too large to handle."
      RootError(error) => "{error.message}"
      io.Error(error) => "{error}"
    }

    return io.report(1, "roots: {system.unquoted_line(message)}")
  }

  0
}

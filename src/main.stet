// roots [--by-hand] [NUMBER]
//
// A tutor for the continued fraction of a square root. It exits with 1 if it has to stop.
import cli
import io
import system
import ./console { LineTooLong, ask, say }
import ./convergents
import ./expansion { Expansion, PeriodTooLong }
import ./isqrt { RootError }
import ./lesson { Lesson }
import ./picking { NumberTooLarge }
import ./recurrence { PerfectSquare, Root }

// Nothing gets a root from Python but the function that confirms it.
claim never uses isqrt.Python except [isqrt.floor_root]

// Walks you through the continued fraction of a square root, and asks you to spot its period.
data Options {
  number: Text?,  // the whole number whose root to expand; leave it out for suggestions
  by_hand: Bool,  // also work out each flip and each convergent yourself
}

Options is cli.Cli { number as "NUMBER" }

// Returns the root of the number that was typed, or says why it won't do.
fn consider(typed: Str) -> Root? {
  claim if succeeds and result is some(root) { picking.read(typed) == root.n }

  n = picking.read(typed) else {
    say(picking.not_whole)
    return none
  }

  Root.of(n) catch PerfectSquare(square) {
    say(picking.about_square(square.root))
    return none
  }
}

// Asks until the student picks a number that will do, or leaves.
fn pick(given: Text?) -> Root? {
  if given is none { say(picking.menu()) }
  if given is some(typed) and consider(typed) is some(root) { return root }
  loop {
    if consider(try ask("\nPick a whole number: ")) is some(root) { return root }
  }
}

fn teach(edit lesson: Lesson) {
  // The lesson gets each reply as it was given, and goes on until it ends or the student leaves.
  claim before Lesson.respond(_, typed) { last ask returned some(reply) and reply == typed }
  claim if succeeds {
    lesson.is_over or lesson.is_cut_short() or last ask returned none
  }

  say(lesson.opening())
  while not lesson.is_over and not lesson.is_cut_short() {
    typed = ask(lesson.prompt()) else return
    say(lesson.respond(typed))
  }
}

data ConvergentsTooLarge {}

fn sum_up(lesson: Lesson) {
  spec reached_too_large = any at in 0..lesson.terms_known() {
    convergents.is_too_large(lesson.expansion.root, at + 1)
  }

  // It says that a convergent is too large just when one that the student reached really is.
  claim if fails ConvergentsTooLarge(_) { reached_too_large }
  claim if succeeds { not reached_too_large }

  fractions = convergents.first(lesson.expansion, lesson.terms_known())
  if not fractions.is_empty() {
    say("\n{convergents.report(fractions, lesson.expansion.root.n)}")
  }

  say("\n{lesson.score.grade()}")
  if lesson.is_by_hand and lesson.score.by_question() is some(line) { say(line) }
  if fractions.size < lesson.terms_known() { fail ConvergentsTooLarge {} }
}

fn run(options: Options) {
  root = pick(options.number) else return
  var lesson = Lesson.new(Expansion.of(root), options.by_hand)
  teach(edit lesson)
  sum_up(lesson)
}

fn too_large(what: Str, limit: Int, unit: Str) -> Text {
  "{what} has over {limit.with_noun(unit)}, which is too large to handle, so I'm stopping."
}

fn main() -> u8 {
  options = cli.read<Options>("roots") catch e { return cli.report(e) }
  run(options) catch e {
    message = match e {
      NumberTooLarge(_) => too_large("That number", recurrence.max_digits, "digit")
      PeriodTooLong(_) => too_large("That root's period", expansion.max_period, "term")
      LineTooLong(_) => too_large("That line", console.max_line_bytes, "byte")
      ConvergentsTooLarge(_) => too_large("The next convergent", convergents.max_digits, "digit")
      RootError(error) => "{error.message}"
      io.Error(error) => "{error}"
    }

    return io.report(1, "roots: {system.unquoted_line(message)}")
  }

  0
}

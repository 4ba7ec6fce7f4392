// The words that Lesson.respond's claims use. Each is about the calls that were made for one line,
// and `lesson` is as it was before that line.
part of lesson

spec fn just_read(answer: Answer) -> Bool { last notation.read returned value and value == answer }

spec fn just_read_list(list: TermList) -> Bool {
  last term_list.read returned some(value) and value == list
}

spec fn was_judged_wrong() -> Bool {
  grading.judge returned :wrong(_) or list_grading.judge_list returned :wrong(_)
}

spec fn gave_list() -> Bool { term_list.read returned some(_) }

spec fn gave_correct_list(lesson: Lesson) -> Bool {
  any term_list.read(_) returned some(list) { gives_period(list, lesson.expansion) }
}

// Whether a line was read that earns the open question's mark.
spec fn gave_correct_answer(lesson: Lesson) -> Bool {
  gave_correct_list(lesson) or any notation.read(_, _) returned answer {
    earns_mark(answer, lesson.question, lesson.expansion, lesson.step)
  }
}

// Whether a line was read that has the right value, finished or not.
spec fn gave_equal_answer(lesson: Lesson) -> Bool {
  any notation.read(_, _) returned answer {
    is_correct(answer.value, lesson.question, lesson.expansion, lesson.step)
  }
}

// No command or unreadable line has a value, so this is false for those.
spec fn gave_wrong_value(lesson: Lesson) -> Bool {
  (notation.read returned _ and not gave_equal_answer(lesson))
    or (gave_list() and not gave_correct_list(lesson))
}

// Whether a flip or leftover had a decimal point.
spec fn gave_decimal(lesson: Lesson) -> Bool {
  lesson.question is :flip | :leftover
    and any notation.read returned answer { answer.has_decimal_point }
}

spec fn gave_thousands_comma() -> Bool {
  any term_list.read returned some(list) { list.may_mark_thousands }
}

spec fn gave_two_readings(lesson: Lesson) -> Bool {
  any notation.read returned answer { has_two_readings(answer, lesson.question) }
}

import ./testing/in_memory { answer_family, answer_to, fact }

fn after(history: [(Outcome, Day)]) -> Progress {
  var student = Progress {}
  for (outcome, day) in history {
    student = student.after(answer_to(fact("3+5"), outcome, day))
  }

  student
}

fn masters(history: [(Outcome, Day)]) -> Bool { after(history).has_mastered(fact("3+5")) }

test "the time limit itself is quick, and a pass is wrong" {
  outcome = each(Outcome.all)
  expect answer_to(fact("8-3"), outcome, 1).outcome() == outcome
  expect Answer { ..answer_to(fact("0+0"), :quick, 1), given: none }.outcome() == :wrong
}

test "mastery takes quick answers on three different days" {
  expect masters([(:quick, 1), (:quick, 2), (:quick, 900)])
  expect not masters([(:quick, 1), (:quick, 1), (:quick, 2), (:quick, 2)])
  expect not masters([(:quick, 1), (:quick, 2), (each(:slow, :wrong), 3)])
}

test "a clock that goes back doesn't count a day twice" {
  expect not masters([(:quick, 2), (:quick, 1), (:quick, 2)])
}

test "a wrong answer neither resets the count nor ends mastery" {
  expect masters([(:quick, 1), (:wrong, 2), (:quick, 3), (:quick, 4), (:wrong, 5)])
}

test "a family is mastered only with all of its facts" {
  family = fact("3+5").family()
  var student = after([(:quick, 1), (:quick, 2), (:quick, 3)])
  expect not student.has_mastered(fact("5+3")) and not student.has_mastered_family(family)
  for day in 4..=6 { answer_family(edit student, family, :quick, day) }
  expect student.has_mastered_family(family)
}

fn due_after(history: [(Outcome, Day)]) -> Day { after(history).card(fact("3+5"), 0).due }

test "the gap doubles with each recall, up to 64 days" {
  family = fact("3+5").family()
  var student = Progress {}, today = 0, gaps = List<Int>()
  for _ in 0..7 {
    answer_family(edit student, family, :quick, today)
    review = student.next_review(family) else panic("it has been started")
    gaps.push(review - today)
    today = review
  }

  expect gaps == [2, 4, 8, 16, 32, 64, 64]
}

test "practice ahead of time doesn't widen the gap" {
  expect due_after([(:quick, 0), (:quick, 0), (:quick, 0)]) == 2
  expect due_after([(:quick, 0), (:quick, 1)]) == 3
}

test "a wrong answer starts the gaps again, and a slow one halves them" {
  known: List<(Outcome, Day)> = [(:quick, 0), (:quick, 2), (:quick, 6)]
  expect due_after(known + [(:quick, 14)]) == 30
  expect due_after(known + [(:slow, 14), (:quick, 15)]) == 23
  expect due_after(known + [(:wrong, 14), (:quick, 15)]) == 17
}

test "a wrong answer leaves an overdue fact overdue, and brings a later one forward" {
  expect due_after([(:quick, 0), (:wrong, 1000)]) == 2
  expect due_after([(:quick, 0), (:wrong, 1)]) == 1
}

test "a missed family stays shaky until it's recalled on a later day" {
  family = fact("3+5").family()
  var student = after([(each(:wrong, :slow), 0)])
  answer_family(edit student, family, :quick, 0)
  expect student.is_shaky(family) and student.next_review(family) == 1
  answer_family(edit student, family, :quick, 1)
  expect not student.is_shaky(family) and student.next_review(family) == 3
}

test "a family stays due until each of its facts has been answered" {
  expect after([(:quick, 5)]).next_review(fact("3+5").family()) == 5
}

test "a first, wrong answer to a fact doesn't move the review of a family that was started earlier" {
  var student = after([(:slow, 0)])
  expect student.next_review(fact("3+5").family()) == 0
  for asked in ["5+3", "8-3", "8-5"] { student = student.after(answer_to(fact(asked), :wrong, 1)) }
  expect student.next_review(fact("3+5").family()) == 0
}

test "a clock that goes back doesn't end a family's shakiness" {
  expect after([(each(:wrong, :slow), 5), (:quick, 4)]).is_shaky(fact("3+5").family())
}

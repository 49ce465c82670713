import ./facts { fact }

pub fn answer_to(asked: Fact, outcome: Outcome, day: Day) -> Answer {
  Answer {
    fact: asked,
    given: if outcome is :wrong { asked.solution() + 1 } else { asked.solution() },
    took_ms: if outcome is :slow { 3001 } else { 3000 },
    limit_ms: 3000,
    day,
  }
}

pub fn answer_family(edit student: Progress, family: Family, outcome: Outcome, day: Day) {
  for asked in family.facts() { student.record(answer_to(asked, outcome, day)) }
}

fn after(history: [(Outcome, Day)]) -> Progress {
  var student = Progress {}
  for (outcome, day) in history { student.record(answer_to(fact("3+5"), outcome, day)) }
  student
}

fn masters(history: [(Outcome, Day)]) -> Bool { after(history).has_mastered(fact("3+5")) }

test "the time limit itself is quick, and a pass is wrong" {
  outcome = each(Outcome.all)
  expect answer_to(fact("8-3"), outcome, 1).outcome() == outcome
  expect Answer { ..answer_to(fact("0+0"), :quick, 1), given: none }.outcome() == :wrong
}

test "mastery takes quick answers on three different days" {
  expect masters([(:quick, 1), (:quick, 2), (:quick, 900)])
  expect not masters([(:quick, 1), (:quick, 1), (:quick, 2), (:quick, 2)])
  expect not masters([(:quick, 1), (:quick, 2), (each(:slow, :wrong), 3)])
}

test "a clock that goes back doesn't count a day twice" {
  expect not masters([(:quick, 2), (:quick, 1), (:quick, 2)])
}

test "a wrong answer neither resets the count nor ends mastery" {
  expect masters([(:quick, 1), (:wrong, 2), (:quick, 3), (:quick, 4), (:wrong, 5)])
}

test "a family is mastered only with all of its facts" {
  family = fact("3+5").family()
  var student = after([(:quick, 1), (:quick, 2), (:quick, 3)])
  expect not student.has_mastered(fact("5+3")) and not student.has_mastered_family(family)
  for day in 4..=6 { answer_family(edit student, family, :quick, day) }
  expect student.has_mastered_family(family)
}

import random
import ./daily_number { Places }
import ./progress { Outcome }
import ./testing/in_memory { answer_family, answer_to, fact }

fn listed(student: Progress, today: Day) -> Text {
  families_for(student, facts.families, none, today).map(family => "{family}").join(" ")
}

expect listed(Progress {}, 0) == "0+0=0 0+1=1 0+2=2 1+1=2 0+3=3"

test "shaky families come first, then the most overdue, then new ones" {
  var student = Progress {}
  answer_family(edit student, fact("1+2").family(), :quick, 1)
  answer_family(edit student, fact("3+5").family(), :quick, 0)
  answer_family(edit student, fact("9+9").family(), :slow, 5)
  answer_family(edit student, fact("0+0").family(), :quick, 5)
  expect listed(student, 6) == "9+9=18 3+5=8 1+2=3 0+1=1 0+2=2 1+1=2 0+3=3"
}

test "a student with five shaky families gets no new ones" {
  var student = Progress {}
  for family in facts.families[..5] { answer_family(edit student, family, :slow, 0) }
  expect listed(student, 0) == ""
  expect listed(student, 1) == "0+0=0 0+1=1 0+2=2 1+1=2 0+3=3"
}

test "a family's unanswered facts come before its answered ones" {
  var student = Progress {}
  student = student.after(answer_to(fact("3+5"), :quick, 0))
  asked = facts_for(student, fact("3+5").family(), 0).map(one => "{one}")
  expect asked.join(" ") == "5+3 8-3 8-5 3+5"
}

// Answers whatever comes first until nothing is left, with `outcomes` and then quickly.
fn drill_for_a_day(edit student: Progress, today: Day, edit outcomes: List<Outcome>) {
  while families_for(student, facts.families, none, today).first() is some(family) {
    asked = facts_for(student, family, today)[0]
    student = student.after(answer_to(asked, outcomes.pop() else :quick, today))
  }
}

test "a student who follows the drills masters everything, whatever they miss at first" {
  miss: Outcome = each(:wrong, :slow)
  var student = Progress {}
  var outcomes = List.filled_by(60, i => if i % 3 == 0 { miss } else { Outcome.quick })
  for today in 0..30 { drill_for_a_day(edit student, today, edit outcomes) }
  expect facts.families.all(family => student.has_mastered_family(family))
}

test "at 8 a day, a student who misses one answer in five gets to every family" {
  var student = Progress {}, rng = random.new(1)
  for today in 0..730 {
    var places = Places { per_day: 8, used_by: Set() }
    while today % 7 < 5
        and families_for(student, facts.families, places, today).first() is some(family) {
      places.used_by.add(family)
      for asked in family.facts() {
        student =
          student.after(answer_to(asked, if rng.below(5) == 0 { :wrong } else { :quick }, today))
      }
    }

    expect places.used_by.size <= 8
  }

  expect facts.families.count(family => student.has_started(family)) == 66
}

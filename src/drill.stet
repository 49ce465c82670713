// Chooses what a student should see next. Each claim is a rule, unless its comment calls it a step,
// which only helps to prove one.
import ./daily_number { Places, has_caught_up, has_new }
import ./facts { Fact, Family }
import ./progress { Day, Progress }

// A student with this many shaky families in their plan is given no new ones.
const most_shaky = 5

// Today's families in order. It's empty when the student is done for the day.
pub fn families_for(
  student: Progress,
  planned: [Family],
  places: Places?,
  today: Day,
) -> List<Family> {
  proved require planned.all_distinct(family => family)

  // It's the ready families, shortened if there's a daily number. So their rules are its rules too.
  spec ready = ready_families(student, planned, today)
  claim result
    == if places is some(daily) {
      daily_number.shorten(ready, daily, student, planned)
    } else {
      ready
    }

  // It keeps to the plan, and lists no family twice.
  claim every family in result { planned.has(family) }
  claim result.all_distinct(family => family)

  // Answering all of it never takes a student past their number, or further past it.
  claim if places is some(daily) {
    daily.used_by.size + result.count(family => not daily.used_by.has(family))
      <= max(daily.per_day, daily.used_by.size)
  }

  // Reviews can't stop a student's learning. Once they've mastered all that they've started, only
  // shaky families and those answered today can keep a new one out.
  claim if places is some(daily) and has_caught_up(student, planned) and has_new(student, ready) {
    has_new(student, result)
      or every family in result { student.is_shaky(family) or daily.used_by.has(family) }
  }

  // However low the number, a planned family that was missed today can be put right.
  claim every family in planned {
    if places is some(daily) and daily.used_by.has(family) and student.is_due(family, today) {
      result.has(family)
    }
  }

  families = ready_families(student, planned, today)
  daily = places else return families
  daily_number.shorten(families, daily, student, planned)
}

// The drill with no daily number: the shaky families that are due, the other reviews from the most
// overdue, and then new ones.
fn ready_families(student: Progress, planned: [Family], today: Day) -> List<Family> {
  proved require planned.all_distinct(family => family)

  // A step toward the rule in `families_for` that a drill keeps to the plan.
  claim every family in result { planned.has(family) }

  // No planned review that's due is left out, and none is asked for early.
  claim every family in planned {
    if student.has_started(family) { result.has(family) == student.is_due(family, today) }
  }

  // They're in the order that `may_precede` gives.
  claim every i in 0..result.size {
    every j in 0..i { may_precede(student, result[j], result[i]) }
  }

  // Ties, and new families, follow the plan's order.
  claim every i in 0..result.size {
    every j in 0..i {
      if may_precede(student, result[i], result[j]) {
        appears_before(planned, result[j], result[i])
      }
    }
  }

  // The families that haven't been started are just those of `new_families`.
  claim every family: Family {
    if not student.has_started(family) {
      result.has(family) == new_families(student, planned).has(family)
    }
  }

  // A student is never told that they're done while nothing is shaky and there's more to learn.
  claim if result.is_empty() and not planned.any(family => student.is_shaky(family)) {
    every family in planned { student.has_started(family) }
  }

  reviews(student, planned, today) + new_families(student, planned)
}

// The sort is stable, so ties stay in the plan's order.
fn reviews(student: Progress, planned: [Family], today: Day) -> List<Family> {
  proved require planned.all_distinct(family => family)

  // Both of these are steps toward the rules of `ready_families`.
  claim every family: Family {
    result.has(family) == (planned.has(family) and student.is_due(family, today))
  }

  claim every i in 0..result.size {
    every j in 0..i {
      if may_precede(student, result[i], result[j]) {
        appears_before(planned, result[j], result[i])
      }
    }
  }

  due = planned.filter(family => student.is_due(family, today))
  prove due.all_distinct(family => family)
  due.sorted_by(family => {
    (not student.is_shaky(family), student.next_review(family) else panic("it's due"))
  })
}

// Reviews come before new families, shaky ones before the rest, and otherwise the most overdue
// first.
spec fn may_precede(student: Progress, first: Family, second: Family) -> Bool {
  second_due = student.next_review(second) else return true
  first_due = student.next_review(first) else return false
  if student.is_shaky(first) != student.is_shaky(second) { return student.is_shaky(first) }
  first_due <= second_due
}

fn new_families(student: Progress, planned: [Family]) -> List<Family> {
  proved require planned.all_distinct(family => family)

  // They're the plan's first that the student hasn't started: five, less one for each of its shaky
  // families.
  spec shaky = planned.count(family => student.is_shaky(family))
  spec unseen = planned.filter(family => not student.has_started(family))
  claim result == unseen[..min(max(5 - shaky, 0), unseen.size)]

  room = most_shaky - planned.count(family => student.is_shaky(family))
  if room <= 0 { return [] }
  unstarted = planned.filter(family => not student.has_started(family))
  prove unstarted.all_distinct(family => family)
  copy unstarted.first_items(room)
}

// The whole family, with the facts that are most due first. So a tablet that asks again after each
// answer isn't given the same fact again, unless that was wrong.
pub fn facts_for(student: Progress, family: Family, today: Day) -> List<Fact> {
  claim is_permutation(result, family.facts())
  claim every i in 1..result.size {
    student.card(result[i - 1], today).due <= student.card(result[i], today).due
  }

  family.facts().sorted_by(fact => student.card(fact, today).due)
}

// Chooses what a student should see next.
import ./facts { Fact, Family }
import ./progress { Day, Progress }

// A student with this many shaky families is given no new ones.
const most_shaky = 5

// Today's families in order: the shaky ones that are due, the other reviews from the most overdue,
// and then new ones. It's empty when the student is done for the day.
pub fn families_for(student: Progress, today: Day) -> List<Family> {
  // No review that's due is left out, and none is asked for early.
  claim every family: Family {
    if student.has_started(family) { result.has(family) == student.is_due(family, today) }
  }

  // No family is listed twice.
  claim result.all_distinct(family => family)

  claim every i in 0..result.size {
    every j in 0..i { may_precede(student, result[j], result[i]) }
  }

  claim every family: Family {
    if not student.has_started(family) { result.has(family) == new_families(student).has(family) }
  }

  // A student is never told that they're done while nothing is shaky and there's more to learn.
  claim if result.is_empty() and not facts.families.any(family => student.is_shaky(family)) {
    every family: Family { student.has_started(family) }
  }

  reviews(student, today) + new_families(student)
}

fn reviews(student: Progress, today: Day) -> List<Family> {
  claim every family: Family { result.has(family) == student.is_due(family, today) } by {
    facts.each_family_is_listed_once(family)
  }

  claim result.all_distinct(family => family)
  claim every i in 0..result.size {
    every j in 0..i { may_precede(student, result[j], result[i]) }
  }

  due = facts.families.filter(family => student.is_due(family, today))
  prove facts.families.all_distinct(family => family)
  prove due.all_distinct(family => family)
  due.sorted_by(family => {
    (not student.is_shaky(family), student.next_review(family) else panic("it's due"))
  })
}

// Reviews come before new families, shaky ones before the rest, and otherwise the most overdue
// first.
spec fn may_precede(student: Progress, first: Family, second: Family) -> Bool {
  second_due = student.next_review(second) else return true
  first_due = student.next_review(first) else return false
  if student.is_shaky(first) != student.is_shaky(second) { return student.is_shaky(first) }
  first_due <= second_due
}

fn new_families(student: Progress) -> List<Family> {
  // They're the first that the student hasn't started: five, less one for each shaky family.
  spec shaky = facts.families.count(family => student.is_shaky(family))
  spec unseen = facts.families.filter(family => not student.has_started(family))
  claim result == unseen[..min(max(5 - shaky, 0), unseen.size)]
  claim every family in result { not student.has_started(family) }
  claim result.all_distinct(family => family)
  claim if result.is_empty() and shaky < 5 {
    every family: Family { student.has_started(family) }
  }

  room = most_shaky - facts.families.count(family => student.is_shaky(family))
  if room <= 0 { return [] }
  unstarted = facts.families.filter(family => not student.has_started(family))
  prove facts.families.all_distinct(family => family)
  prove unstarted.all_distinct(family => family)
  prove every family: Family { facts.families.has(family) } by {
    facts.each_family_is_listed_once(family)
  }

  copy unstarted.first_items(room)
}

// The whole family, with the facts that are most due first. So a tablet that asks again after each
// answer isn't given the same fact again, unless that was wrong.
pub fn facts_for(student: Progress, family: Family, today: Day) -> List<Fact> {
  claim is_permutation(result, family.facts())
  claim every i in 1..result.size {
    student.card(result[i - 1], today).due <= student.card(result[i], today).due
  }

  family.facts().sorted_by(fact => student.card(fact, today).due)
}

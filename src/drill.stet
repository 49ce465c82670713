// Chooses what a student should see next.
import ./facts { Fact, Family }
import ./progress { Day, Progress }

// A student with this many shaky families is given no new ones.
const most_shaky = 5

// Today's families in order: the shaky ones that are due, the other reviews from the most overdue,
// and then new ones. It's empty when the student is done for the day.
pub fn families_for(student: Progress, today: Day) -> List<Family> {
  // No review that's due is left out, and none is asked for early.
  claim every family in facts.families {
    if student.has_started(family) { result.has(family) == student.is_due(family, today) }
  }

  due = facts.families.filter(family => student.is_due(family, today))
  reviews = due.sorted_by(family => {
    (not student.is_shaky(family), student.next_review(family) else panic("it's due"))
  })

  unstarted = facts.families.filter(family => not student.has_started(family))
  room = most_shaky - facts.families.count(family => student.is_shaky(family))
  if room <= 0 { return reviews }
  reviews + unstarted.first_items(room)
}

// The whole family, with the facts that are most due first. So a tablet that asks again after each
// answer isn't given the same fact again, unless that was wrong.
pub fn facts_for(student: Progress, family: Family, today: Day) -> List<Fact> {
  claim is_permutation(result, family.facts())

  family.facts().sorted_by(fact => student.card(fact, today).due)
}

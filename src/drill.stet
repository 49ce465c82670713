// Chooses what a student should see next.
import ./facts { Fact, Family }
import ./progress { Day, Progress }

// A student with this many shaky families in their plan is given no new ones.
const most_shaky = 5

// A student's daily number, and the families that they've answered today, planned or not.
pub data Places { per_day: Size, used_by: Set<Family> }

// Today's families in order. It's empty when the student is done for the day.
pub fn families_for(
  student: Progress,
  planned: [Family],
  places: Places?,
  today: Day,
) -> List<Family> {
  proved require planned.all_distinct(family => family)

  spec ready = ready_families(student, planned, today)
  claim result
    == if places is not some(daily) {
      ready
    } else if has_caught_up(student, planned) {
      with_a_new_family(student, ready, daily)
    } else {
      those_that_fit(ready, daily)
    }

  claim every family in result { planned.has(family) }
  claim result.all_distinct(family => family)

  // Answering all of it never takes a student past their number, or further past it.
  claim if places is some(daily) {
    daily.used_by.size + result.count(family => not daily.used_by.has(family))
      <= max(daily.per_day, daily.used_by.size)
  }

  // Reviews can't stop a student's learning. Once they've mastered all that they've started, only
  // shaky families and those answered today can keep a new one out.
  claim if places is some(daily) and has_caught_up(student, planned) and has_new(student, ready) {
    has_new(student, result)
      or every family in result { student.is_shaky(family) or daily.used_by.has(family) }
  }

  // A shaky family never gives up its place.
  claim if places is some(daily) {
    every family in those_that_fit(ready, daily) {
      if student.is_shaky(family) { result.has(family) }
    }
  }

  // However low the number, a planned family that was missed today can be put right.
  claim every family in planned {
    if places is some(daily) and daily.used_by.has(family) and student.is_due(family, today) {
      result.has(family)
    }
  }

  families = ready_families(student, planned, today)
  daily = places else return families
  started = planned.filter(family => student.has_started(family))
  if started.all(family => student.has_mastered_family(family)) {
    with_a_new_family(student, families, daily)
  } else {
    those_that_fit(families, daily)
  }
}

spec fn has_caught_up(student: Progress, planned: [Family]) -> Bool {
  every family in planned {
    if student.has_started(family) { student.has_mastered_family(family) }
  }
}

spec fn has_new(student: Progress, families: [Family]) -> Bool {
  any family in families { not student.has_started(family) }
}

// Those that fit, except that the first new family takes the last free place if it needs to, unless
// that place's review is shaky.
fn with_a_new_family(student: Progress, ready: [Family], places: Places) -> List<Family> {
  proved require ready.all_distinct(family => family)
  proved require every i in 0..ready.size {
    every j in 0..i { may_precede(student, ready[j], ready[i]) }
  }

  spec fits = those_that_fit(ready, places)

  // Nothing changes unless a new family is waiting, and none fits.
  claim if has_new(student, fits) or not has_new(student, ready) { result == fits }

  claim if has_new(student, ready) and not has_new(student, result) {
    every family in result { student.is_shaky(family) or places.used_by.has(family) }
  }

  // Only the first new family can gain a place, and only the last free place can change hands.
  claim every family in result {
    fits.has(family) or ready.first_where(one => not student.has_started(one)) == family
  }

  claim every i, family in fits {
    result.has(family)
      or (not student.is_shaky(family)
        and not places.used_by.has(family)
        and every j in i + 1..fits.size { places.used_by.has(fits[j]) })
  }

  claim every family in ready {
    if places.used_by.has(family) { result.has(family) }
  }

  claim result.size == fits.size and result.all_distinct(family => family)
  claim result.count(family => not places.used_by.has(family))
    <= fits.count(family => not places.used_by.has(family))

  claim every i in 0..result.size {
    every j in 0..i { appears_before(ready, result[j], result[i]) }
  }

  var kept = those_that_fit(ready, places)
  if kept.any(family => not student.has_started(family)) { return kept }
  first_new = ready.first_where(family => not student.has_started(family)) else return kept
  last_free = kept.find_last_where(family => not places.used_by.has(family)) else return kept
  if student.is_shaky(kept[last_free]) { return kept }
  _ = kept.remove(last_free)
  kept.push(first_new)
  kept
}

fn those_that_fit(ready: [Family], places: Places) -> List<Family> {
  spec others = ready.filter(family => not places.used_by.has(family))
  spec left = max(places.per_day - places.used_by.size, 0)
  claim result.filter(family => not places.used_by.has(family)) == others[..min(left, others.size)]
  claim every family in ready {
    if places.used_by.has(family) { result.has(family) }
  }

  claim every family in result { ready.has(family) }
  claim if ready.all_distinct(family => family) { result.all_distinct(family => family) }
  claim every i in 0..result.size {
    every j in 0..i { appears_before(ready, result[j], result[i]) }
  }

  var kept = List<Family>(), free = places.per_day - places.used_by.size
  for at, family in ready {
    spec passed = ready[..at].filter(one => not places.used_by.has(one))

    invariant free == places.per_day - places.used_by.size - min(left, passed.size)

    if places.used_by.has(family) {
      kept.push(family)
    } else if free > 0 {
      kept.push(family)
      free -= 1
    }
  }

  kept
}

// The drill with no daily number: the shaky families that are due, the other reviews from the most
// overdue, and then new ones.
fn ready_families(student: Progress, planned: [Family], today: Day) -> List<Family> {
  proved require planned.all_distinct(family => family)

  claim every family in result { planned.has(family) }

  // No planned review that's due is left out, and none is asked for early.
  claim every family in planned {
    if student.has_started(family) { result.has(family) == student.is_due(family, today) }
  }

  // No family is listed twice.
  claim result.all_distinct(family => family)

  claim every i in 0..result.size {
    every j in 0..i { may_precede(student, result[j], result[i]) }
  }

  // Ties, and new families, follow the plan's order.
  claim every i in 0..result.size {
    every j in 0..i {
      if may_precede(student, result[i], result[j]) {
        appears_before(planned, result[j], result[i])
      }
    }
  }

  claim every family: Family {
    if not student.has_started(family) {
      result.has(family) == new_families(student, planned).has(family)
    }
  }

  // A student is never told that they're done while nothing is shaky and there's more to learn.
  claim if result.is_empty() and not planned.any(family => student.is_shaky(family)) {
    every family in planned { student.has_started(family) }
  }

  reviews(student, planned, today) + new_families(student, planned)
}

// The sort is stable, so ties stay in the plan's order.
fn reviews(student: Progress, planned: [Family], today: Day) -> List<Family> {
  proved require planned.all_distinct(family => family)
  claim every family: Family {
    result.has(family) == (planned.has(family) and student.is_due(family, today))
  }

  claim result.all_distinct(family => family)
  claim every i in 0..result.size {
    every j in 0..i { may_precede(student, result[j], result[i]) }
  }

  claim every i in 0..result.size {
    every j in 0..i {
      if may_precede(student, result[i], result[j]) {
        appears_before(planned, result[j], result[i])
      }
    }
  }

  due = planned.filter(family => student.is_due(family, today))
  prove due.all_distinct(family => family)
  due.sorted_by(family => {
    (not student.is_shaky(family), student.next_review(family) else panic("it's due"))
  })
}

// Reviews come before new families, shaky ones before the rest, and otherwise the most overdue
// first.
spec fn may_precede(student: Progress, first: Family, second: Family) -> Bool {
  second_due = student.next_review(second) else return true
  first_due = student.next_review(first) else return false
  if student.is_shaky(first) != student.is_shaky(second) { return student.is_shaky(first) }
  first_due <= second_due
}

fn new_families(student: Progress, planned: [Family]) -> List<Family> {
  proved require planned.all_distinct(family => family)

  // They're the plan's first that the student hasn't started: five, less one for each of its shaky
  // families.
  spec shaky = planned.count(family => student.is_shaky(family))
  spec unseen = planned.filter(family => not student.has_started(family))
  claim result == unseen[..min(max(5 - shaky, 0), unseen.size)]
  claim every family in result { planned.has(family) and not student.has_started(family) }
  claim result.all_distinct(family => family)
  claim if result.is_empty() and shaky < 5 {
    every family in planned { student.has_started(family) }
  }

  room = most_shaky - planned.count(family => student.is_shaky(family))
  if room <= 0 { return [] }
  unstarted = planned.filter(family => not student.has_started(family))
  prove unstarted.all_distinct(family => family)
  copy unstarted.first_items(room)
}

// The whole family, with the facts that are most due first. So a tablet that asks again after each
// answer isn't given the same fact again, unless that was wrong.
pub fn facts_for(student: Progress, family: Family, today: Day) -> List<Fact> {
  claim is_permutation(result, family.facts())
  claim every i in 1..result.size {
    student.card(result[i - 1], today).due <= student.card(result[i], today).due
  }

  family.facts().sorted_by(fact => student.card(fact, today).due)
}

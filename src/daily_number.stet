// Shortens a drill from drill.stet to a student's number of families for the day. Each claim is a
// rule, unless its comment calls it a step, which only helps to prove one.
import ./facts { Family }
import ./progress { Progress }

// A student's daily number, and the families that they've answered today, planned or not.
pub data Places { per_day: Size, used_by: Set<Family> }

// `ready` is the drill with no daily number.
pub fn shorten(
  ready: [Family],
  places: Places,
  student: Progress,
  planned: [Family],
) -> List<Family> {
  proved require ready.all_distinct(family => family)
  proved require is_in_drill_order(student, ready)

  // It's those that fit, unless the student has caught up and none of the new families fits.
  spec fits = those_that_fit(ready, places)
  claim if not has_caught_up(student, planned)
      or has_new(student, fits)
      or not has_new(student, ready) {
    result == fits
  }

  // Only the first new family can gain a place.
  claim every family in result {
    fits.has(family) or ready.first_where(one => not student.has_started(one)) == family
  }

  // Only the last free place can change hands, and a shaky family never gives up its own.
  claim every i, family in fits {
    result.has(family)
      or (not student.is_shaky(family)
        and not places.used_by.has(family)
        and every j in i + 1..fits.size { places.used_by.has(fits[j]) })
  }

  // No place is lost or added, and the drill keeps its order.
  claim result.size == fits.size
  claim every i in 0..result.size {
    every j in 0..i { appears_before(ready, result[j], result[i]) }
  }

  // The rest are steps toward the rules of `drill.families_for`.
  claim every family in result { ready.has(family) }
  claim result.count(family => not places.used_by.has(family))
    <= fits.count(family => not places.used_by.has(family))
  claim every family in ready {
    if places.used_by.has(family) { result.has(family) }
  }

  claim if has_caught_up(student, planned)
      and has_new(student, ready)
      and not has_new(student, result) {
    every family in result { student.is_shaky(family) or places.used_by.has(family) }
  }

  kept = those_that_fit(ready, places)
  if is_ready_for_more(student, planned) {
    with_a_new_family(kept, ready, places, student)
  } else {
    kept
  }
}

// Whether they've mastered all that they've started of their plan.
fn is_ready_for_more(student: Progress, planned: [Family]) -> Bool {
  started = planned.filter(family => student.has_started(family))
  started.all(family => student.has_mastered_family(family))
}

// The first new family takes a review's place, if it needs one and one can be given up.
fn with_a_new_family(
  take fits: List<Family>,
  ready: [Family],
  places: Places,
  student: Progress,
) -> List<Family> {
  var kept = fits
  if left_out_new_family(kept, ready, student) is some(first_new)
      and place_to_give_up(kept, places, student) is some(at) {
    // No new family fitted, so `kept` has only reviews, and `ready` has those before any new one.
    // So going last keeps the order. The freed place might not, since reviews that were answered
    // today can come after it.
    _ = kept.remove(at)
    kept.push(first_new)
  }

  kept
}

// The drill's first new family, if none of them fits.
fn left_out_new_family(fits: [Family], ready: [Family], student: Progress) -> Family? {
  if fits.any(family => not student.has_started(family)) { return none }
  ready.first_where(family => not student.has_started(family))
}

// The last place that no answer has used today, unless its review is shaky.
fn place_to_give_up(fits: [Family], places: Places, student: Progress) -> Int? {
  last_free = try fits.find_last_where(family => not places.used_by.has(family))
  if student.is_shaky(fits[last_free]) { none } else { last_free }
}

// The families that were answered today, and the first of the others, as many as there are places
// left.
fn those_that_fit(ready: [Family], places: Places) -> List<Family> {
  spec others = ready.filter(family => not places.used_by.has(family))
  spec left = max(places.per_day - places.used_by.size, 0)
  claim result.filter(family => not places.used_by.has(family)) == others[..min(left, others.size)]
  claim every family in ready {
    if places.used_by.has(family) { result.has(family) }
  }

  // It adds nothing to the drill, and keeps its order.
  claim every family in result { ready.has(family) }
  claim every i in 0..result.size {
    every j in 0..i { appears_before(ready, result[j], result[i]) }
  }

  var kept = List<Family>(), free = places.per_day - places.used_by.size
  for at, family in ready {
    spec passed = ready[..at].filter(one => not places.used_by.has(one))

    invariant free == places.per_day - places.used_by.size - min(left, passed.size)

    if places.used_by.has(family) {
      kept.push(family)
    } else if free > 0 {
      kept.push(family)
      free -= 1
    }
  }

  kept
}

// Shaky families come first, then the other reviews, and then new ones.
spec fn is_in_drill_order(student: Progress, families: [Family]) -> Bool {
  every i in 0..families.size {
    every j in 0..i {
      (student.is_shaky(families[j]) or not student.is_shaky(families[i]))
        and (student.has_started(families[j]) or not student.has_started(families[i]))
    }
  }
}

pub spec fn has_caught_up(student: Progress, planned: [Family]) -> Bool {
  every family in planned {
    if student.has_started(family) { student.has_mastered_family(family) }
  }
}

pub spec fn has_new(student: Progress, families: [Family]) -> Bool {
  any family in families { not student.has_started(family) }
}

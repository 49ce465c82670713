// The topics that a teacher can choose, and the families that they stand for.
import ./facts { Fact, Family, Number }

pub type Topic = family_of(Fact) | doubles | make(Number) | up_to(Number)

// In teaching order.
pub type Topics = List<Topic> where 1 <= it.size <= 100, "must have 1 to 100 topics"

pub fn Topic.has(self, family: Family) -> Bool {
  claim result == match self {
    :family_of(fact) => family.facts().has(fact)
    :doubles => family.small == family.large
    :make(whole) => family.small + family.large == whole
    :up_to(whole) => family.small + family.large <= whole
  }

  match self {
    :family_of(fact) => fact.family() == family
    :doubles => family.small == family.large
    :make(whole) => family.whole() == whole
    :up_to(whole) => family.whole() <= whole
  }
}

// The sort is stable, so each topic's families stay in the usual order.
pub fn families_of(chosen: [Topic]) -> List<Family> {
  claim every family: Family { result.has(family) == chosen.any(topic => topic.has(family)) } by {
    facts.each_family_is_listed_once(family)
  }

  claim result.all_distinct(family => family)

  // They go by the first topic that has them, and then in the usual order.
  claim every i in 0..result.size {
    every j in 0..i {
      first_place(chosen, result[j]) <= first_place(chosen, result[i])
    }
  }

  claim every i in 0..result.size {
    every j in 0..i {
      if first_place(chosen, result[j]) == first_place(chosen, result[i]) {
        appears_before(facts.families, result[j], result[i])
      }
    }
  }

  covered = facts.families.filter(family => chosen.any(topic => topic.has(family)))
  prove facts.families.all_distinct(family => family)
  prove every i in 0..covered.size {
    every j in 0..i { appears_before(facts.families, covered[j], covered[i]) }
  }

  covered.sorted_by(family => first_place(chosen, family))
}

// It's past the end if no topic has the family.
fn first_place(chosen: [Topic], family: Family) -> Int {
  claim 0 <= result <= chosen.size
  claim result == chosen.size or chosen[result].has(family)
  claim every topic in chosen[..result] { not topic.has(family) }

  chosen.find_where(topic => topic.has(family)) else chosen.size
}

pub Topic is Shown {
  fn text(self) -> Text {
    match self {
      :family_of(fact) => "{fact}"
      :doubles => "doubles"
      :make(whole) => "make {whole}"
      :up_to(whole) => "within {whole}"
    }
  }
}

pub Topic is FromText {
  misfit = "must be a fact such as 8-3, doubles, make N or within N, where N is 0 to 20"

  fn read(text: Str) -> Topic? {
    topic: Topic = match text.cut(' ') {
      ("doubles", none) => :doubles
      ("make", some(whole)) => :make(try Number.of(try whole.to_int()))
      ("within", some(whole)) => :up_to(try Number.of(try whole.to_int()))
      else => :family_of(try Fact.read(text))
    }

    // A topic has one spelling, so it's shown as it was sent.
    if "{topic}" == text { topic } else { none }
  }
}

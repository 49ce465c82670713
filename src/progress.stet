// What one student has shown that they know, and when each fact comes back. Nothing here reads the
// clock or the database.
import sql { Row }
import ./facts { Fact, Family }

// A calendar day in the school's time zone, counted from 1970.
pub type Day = Int

pub data Answer is Row {
  fact: Fact,
  given: Int?,  // None if the student passed, or ran out of time.
  took_ms: Int,
  limit_ms: Int,
  day: Day,
}

pub type Outcome = quick | slow | wrong

pub fn Answer.outcome(self) -> Outcome {
  spec is_correct = @given is some(given) and given == @fact.solution()
  claim (result is :quick) == (is_correct and @took_ms <= @limit_ms)
  claim (result is :wrong) == not is_correct

  if @given != @fact.solution() { :wrong } else if @took_ms > @limit_ms { :slow } else { :quick }
}

pub const days_to_master = 3

// The days between a fact's reviews double each time that it's recalled, from the first to the
// longest.
const first_gap = 2
const longest_gap = 64

pub type Gap = Int where 0 <= it <= longest_gap

// What's kept about one fact.
pub data Card {
  due: Day,
  gap: Gap = 0,
  missed_on: Day? = none,      // Its last wrong or slow answer, until it's recalled on a later day.
  quick_days: List<Day> = [],  // The first days on which it was answered quickly.
}

pub fn Card.is_mastered(self) -> Bool { @quick_days.size >= days_to_master }

fn Card.after(self, outcome: Outcome, today: Day) -> Card {
  // However well a fact is known, it isn't put off for good.
  claim result.due <= today + 64

  var next = copy self
  match outcome {
    :wrong => {
      next.due = min(@due, today)
      next.gap = 0
      next.missed_on = today
    }
    :slow => {
      next.due = today + 1
      next.gap = @gap / 2
      next.missed_on = today
    }
    :quick => {
      if not @is_mastered() { _ = next.quick_days.push_unique(today) }
      if @missed_on == today {
        // The student may only be repeating the solution that they were just shown.
        next.due = today + 1
      } else {
        // Practice ahead of time restarts the gap, but doesn't widen it.
        next.gap = (if @due <= today { 2 * @gap } else { @gap }).clamp(first_gap, longest_gap)
        next.due = today + next.gap

        // Today may be before the miss, if the clock or the school's time zone has been set back.
        if @missed_on is some(missed) and missed < today { next.missed_on = none }
      }
    }
  }

  next
}

pub proof fn misses_come_back_sooner(card: Card, today: Day) {
  claim card.after(:wrong, today).due < card.after(:slow, today).due
  claim card.after(:slow, today).due <= card.after(:quick, today).due
  claim if card.missed_on != today { card.after(:slow, today).due < card.after(:quick, today).due }
}

// The gaps in the words of README.md and NOTES.md.
pub proof fn gaps_double_from_2_to_64_days(card: Card, today: Day) {
  claim card.after(:wrong, today).gap == 0 and card.after(:slow, today).gap == card.gap / 2

  spec wait = card.after(:quick, today).due - today
  claim if card.missed_on == today {
    wait == 1 and card.after(:quick, today).gap == card.gap
  } else {
    wait == card.after(:quick, today).gap
  }

  claim if card.missed_on != today and card.due <= today { wait == max(2, min(2 * card.gap, 64)) }
  claim if card.missed_on != today and card.due > today { wait == max(2, card.gap) }
}

// Has a card for each fact of the families that the student has started.
pub data Progress { cards: Map<Fact, Card> = Map() }

// A fact that has no card is due at once.
pub fn Progress.card(self, fact: Fact, today: Day) -> Card {
  @cards.get(fact) else Card { due: today }
}

// A family is reviewed whole, as soon as any of its facts is due. So this is each fact's next
// review too. It's none until the family has been started.
pub fn Progress.next_review(self, family: Family) -> Day? {
  claim every fact in family.facts() {
    if @cards.get(fact) is some(card) { result is some(day) and day <= card.due }
  }

  claim if result is some(day) {
    any fact in family.facts() { @cards.get(fact) is some(card) and day == card.due }
  }

  var earliest: Day? = none
  for fact in family.facts() {
    if @cards.get(fact) is some(card) { earliest = min(card.due, earliest else card.due) }
  }

  earliest
}

pub fn Progress.is_due(self, family: Family, day: Day) -> Bool {
  claim result == any fact in family.facts() { @cards.get(fact) is some(card) and card.due <= day }

  @next_review(family) is some(due) and due <= day
}

pub fn Progress.after(take self, answer: Answer) -> Progress {
  // A wrong answer never makes any fact's next review later.
  claim every fact: Fact {
    if answer.given != answer.fact.solution() and @next_review(fact.family()) is some(before) {
      result.is_due(fact.family(), before)
    }
  }

  // The whole family comes back the same day after a wrong answer, and by the next after a slow
  // one.
  claim if answer.given != answer.fact.solution() {
    result.is_due(answer.fact.family(), answer.day)
  }

  claim if answer.took_ms > answer.limit_ms {
    result.next_review(answer.fact.family()) is some(day) and day <= answer.day + 1
  }

  claim every fact in answer.fact.family().facts() { result.cards.has(fact) }

  // Only a correct answer puts a fact off until another day, and never for more than 64.
  claim (result.card(answer.fact, answer.day).due > answer.day)
    == (answer.given == answer.fact.solution())
  claim result.card(answer.fact, answer.day).due <= answer.day + 64

  // This ties the claims about `Card.after` to real answers.
  claim result.card(answer.fact, answer.day)
    == @card(answer.fact, answer.day).after(answer.outcome(), answer.day)

  // No other fact gains or loses anything, and no other family is started, so only this family has
  // to be saved.
  claim every fact: Fact {
    if fact != answer.fact { result.card(fact, answer.day) == @card(fact, answer.day) }
  }

  claim every fact: Fact {
    if fact.family() != answer.fact.family() { result.cards.get(fact) == @cards.get(fact) }
  }

  // The family's other facts are due from the day that it's started.
  var next = self
  prove every fact in answer.fact.family().facts() { fact.family() == answer.fact.family() }
  for fact in answer.fact.family().facts() {
    invariant every other: Fact {
      if other.family() != answer.fact.family() {
        next.cards.get(other) == (old self).cards.get(other)
      }
    }

    _ = next.cards.get_or_insert(fact, Card { due: answer.day })
  }

  next.cards[answer.fact] = next.card(answer.fact, answer.day).after(answer.outcome(), answer.day)
  next
}

pub fn Progress.has_mastered(self, fact: Fact) -> Bool {
  @cards.get(fact) is some(card) and card.is_mastered()
}

pub fn Progress.has_mastered_family(self, family: Family) -> Bool {
  claim result == every fact: Fact {
    if fact.family() == family { @has_mastered(fact) }
  }

  family.facts().all(fact => @has_mastered(fact))
}

pub fn Progress.has_missed(self, fact: Fact) -> Bool {
  @cards.get(fact) is some(card) and card.missed_on is not none
}

pub fn Progress.is_shaky(self, family: Family) -> Bool {
  claim result == any fact: Fact { fact.family() == family and @has_missed(fact) }

  family.facts().any(fact => @has_missed(fact))
}

pub fn Progress.has_started(self, family: Family) -> Bool {
  claim result == any fact in family.facts() { @cards.has(fact) }

  @next_review(family) is not none
}

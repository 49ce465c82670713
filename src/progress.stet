// What one student has shown that they know. Nothing here reads the clock or the database.
import ./facts { Fact, Family }

// A calendar day in the school's time zone, counted from 1970.
pub type Day = Int

pub data Answer {
  fact: Fact,
  given: Int?,  // None if the student passed, or ran out of time.
  took_ms: Int,
  limit_ms: Int,
  day: Day,
}

pub type Outcome = quick | slow | wrong

pub fn Answer.outcome(self) -> Outcome {
  if @given != @fact.solution() { :wrong } else if @took_ms > @limit_ms { :slow } else { :quick }
}

pub const days_to_master = 3

// What's kept about one fact. `quick_days` has the first days on which it was answered quickly.
pub data Card { quick_days: List<Day> = [] }

pub fn Card.is_mastered(self) -> Bool { @quick_days.size >= days_to_master }

fn Card.after(self, outcome: Outcome, today: Day) -> Card {
  var next = copy self
  if outcome is :quick and not @is_mastered() { _ = next.quick_days.push_unique(today) }
  next
}

// Has a card for each fact that the student has answered.
pub data Progress { cards: Map<Fact, Card> = Map() }

pub fn Progress.card(self, fact: Fact) -> Card { @cards.get(fact) else Card {} }

pub fn Progress.record(edit self, answer: Answer) {
  @cards[answer.fact] = @card(answer.fact).after(answer.outcome(), answer.day)
}

pub fn Progress.has_mastered(self, fact: Fact) -> Bool { @card(fact).is_mastered() }

pub fn Progress.has_mastered_family(self, family: Family) -> Bool {
  claim result == every fact: Fact {
    if fact.family() == family { @has_mastered(fact) }
  }

  family.facts().all(fact => @has_mastered(fact))
}

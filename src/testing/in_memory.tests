// Helpers that make facts and answers, with no server.
import ../facts { Fact, Family }
import ../progress { Answer, Day, Outcome, Progress }

pub fn fact(text: Str) -> Fact { Fact.read(text) else panic("a test misspelled a fact") }

pub fn answer_to(asked: Fact, outcome: Outcome, day: Day) -> Answer {
  Answer {
    fact: asked,
    given: if outcome is :wrong { asked.solution() + 1 } else { asked.solution() },
    took_ms: if outcome is :slow { 3001 } else { 3000 },
    limit_ms: 3000,
    day,
  }
}

pub fn answer_family(edit student: Progress, family: Family, outcome: Outcome, day: Day) {
  for asked in family.facts() { student = student.after(answer_to(asked, outcome, day)) }
}

// The rule of mastery in the spec's words, proved for every history of answers.
import ./facts { Fact }
import ./progress { Answer, Day, Progress }

// Whether this is a correct answer to `fact`, within the time limit.
pub spec fn is_recall(answer: Answer, fact: Fact) -> Bool {
  solution = if fact.operation is :plus { fact.left + fact.right } else { fact.left - fact.right }
  answer.fact == fact
    and answer.given is some(given)
    and given == solution
    and answer.took_ms <= answer.limit_ms
}

spec fn was_recalled_on(history: [Answer], fact: Fact, day: Day) -> Bool {
  any answer in history { is_recall(answer, fact) and answer.day == day }
}

spec fn are_three_days_of_recall(history: [Answer], fact: Fact, a: Day, b: Day, c: Day) -> Bool {
  a != b
    and a != c
    and b != c
    and was_recalled_on(history, fact, a)
    and was_recalled_on(history, fact, b)
    and was_recalled_on(history, fact, c)
}

// The server does the same, one request at a time.
pub fn is_mastered_after(history: [Answer], fact: Fact) -> Bool {
  claim result == any a: Day, b: Day, c: Day { are_three_days_of_recall(history, fact, a, b, c) }

  var student = Progress {}
  for at, answer in history {
    invariant agrees(student.card(fact, 0).quick_days, history[..at], fact)

    student = student.after(answer)
  }

  spec days = student.card(fact, 0).quick_days
  prove if days.size >= 3 {
    are_three_days_of_recall(history, fact, days[0], days[1], days[2])
  }

  student.has_mastered(fact)
}

// The days are different days of recall, and until there are three, none is left out.
spec fn agrees(days: [Day], history: [Answer], fact: Fact) -> Bool {
  (every day in days { was_recalled_on(history, fact, day) })
    and (every i in 0..days.size {
      every j in 0..i { days[i] != days[j] }
    })
    and (days.size >= 3 or every answer in history {
      if is_recall(answer, fact) { days.has(answer.day) }
    })
}

// What makes a family shaky in README.md's words, proved for every history of answers.
import ./facts { Fact, Family }
import ./mastery_rule { is_recall }
import ./progress { Answer, Day, Progress }

spec fn is_miss(answer: Answer, fact: Fact) -> Bool {
  answer.fact == fact and not is_recall(answer, fact)
}

// Whether the answer at `at` is the fact's last wrong or slow one, and the fact hasn't since been
// answered quickly on a later day.
spec fn is_open_miss(history: [Answer], fact: Fact, at: Int) -> Bool {
  0 <= at < history.size and is_miss(history[at], fact) and every later in at + 1..history.size {
    not is_miss(history[later], fact)
      and not (is_recall(history[later], fact) and history[later].day > history[at].day)
  }
}

// The server does the same, one request at a time.
pub fn is_missed_after(history: [Answer], fact: Fact) -> Bool {
  claim result == any at in 0..history.size { is_open_miss(history, fact, at) }

  var student = Progress {}
  spec var last_miss = -1
  for at, answer in history {
    invariant -1 <= last_miss < at
    invariant last_miss == -1 or is_miss(history[last_miss], fact)
    invariant every later in last_miss + 1..at { not is_miss(history[later], fact) }
    invariant student.card(fact, 0).missed_on
      == if last_miss >= 0
          and (every later in last_miss + 1..at {
            not (is_recall(history[later], fact) and history[later].day > history[last_miss].day)
          }) {
            some(history[last_miss].day)
          } else {
            none
          }

    student = student.after(answer)
    spec last_miss = if is_miss(answer, fact) { at } else { last_miss }
  }

  // Only the last miss can be the one that the claim asks for.
  prove student.has_missed(fact) == is_open_miss(history, fact, last_miss)
  student.has_missed(fact)
}

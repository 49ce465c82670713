// Tablets post their students' answers.
import error
import json { Json }
import time { Date }
import server/db { Tx }
import server/http { SignedIn }
import server/row
import server/verbs { Verbs }
import ./access { Answering }
import ./calendar { date_of }
import ./cards
import ./classes
import ./facts { Fact }
import ./progress { Answer, Outcome }

pub fn add_routes(edit router: http.Router<Text>) {
  // An idempotency key lasts a day, and a retry after that would count as another day's answer. So
  // an answer has an id of its own instead, which is kept for good.
  router.with(access.for_tablets, group => {
    group.change("POST /students/:student_id/answers", post_answer, key: :ignored)
  })
}

const max_answers_per_student_per_day = 10_000

type AnswerId = Text where 1 <= it.size <= 100
type Milliseconds = Int where it >= 0

// `answer` has to be sent, and is null if the student gave none.
data Posted is Json { id: AnswerId, fact: Fact, answer: Int??, took_ms: Milliseconds }

data Marked is Json { outcome: Outcome, solution: Int, is_mastered: Bool, next_review: Date }

fn post_answer(tablet: SignedIn<Text>, edit tx: Tx, student_id: Int, posted: Posted) -> Marked {
  classroom = access.lock_classroom_of(edit tx, tablet)
  answering = classroom.lock_student(edit tx, student_id)
  answer = Answer {
    fact: posted.fact,
    given: error.check_field("answer", posted.answer, "is needed"),
    took_ms: posted.took_ms,
    limit_ms: classes.time_limit_ms(edit tx, classroom),
    day: calendar.today(),
  }

  family = answer.fact.family()
  var known = cards.load(edit tx, answering.student)
  earlier = find_answer(edit tx, answering, posted.id)
  if earlier is some(first) {
    if not is_repeat(answer, first) { fail error.conflict(code: "id_reused") }
  } else {
    add_answer(edit tx, answering, posted.id, answer)
    known.record(answer)
    cards.save_family(edit tx, answering, known, family)
  }

  Marked {
    outcome: (earlier else answer).outcome(),
    solution: answer.fact.solution(),
    is_mastered: known.has_mastered(answer.fact),
    next_review: date_of(known.next_review(family) else panic("an answer starts its family")),
  }
}

// The day and the time limit may have changed since the first was posted.
fn is_repeat(answer: Answer, first: Answer) -> Bool {
  answer.fact == first.fact and answer.given == first.given and answer.took_ms == first.took_ms
}

fn find_answer(edit tx: Tx, student: Answering, id: Str) -> Answer? {
  tx.one<Answer>("""
    select fact, given, took_ms, limit_ms, day - date '1970-01-01' as day
    from {student.answers()} where id = {id}
    """)
}

fn add_answer(edit tx: Tx, student: Answering, id: Str, answer: Answer) {
  date = date_of(answer.day)
  count = row.required(tx.one<Int>("select count(*) from {student.answers()} where day = {date}"))
  if count >= max_answers_per_student_per_day { fail error.conflict(code: "too_many_answers") }
  tx.must_change("""
    insert into {student.answers()} (id, fact, given, took_ms, limit_ms, day)
    values ({id}, {answer.fact}, {answer.given}, {answer.took_ms}, {answer.limit_ms}, {date})
    """)
}

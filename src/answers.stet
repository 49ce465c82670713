// Tablets post their students' answers.
import error
import json { Json }
import time { Date }
import server/db { Tx }
import server/http { SignedIn }
import server/row
import server/verbs { Verbs }
import ./access { Answering, Enrolled }
import ./calendar { date_of }
import ./cards
import ./facts { Fact, Family }
import ./planning
import ./progress { Answer, Day, Outcome }

pub fn add_routes(edit router: http.Router<Text>) {
  // An idempotency key lasts a day, and a retry after that would count as another day's answer. So
  // an answer has an id of its own instead, which is kept for good.
  router.with(access.for_tablets, group => {
    group.change("POST /students/:student_id/answers", post_answer, key: :ignored)
  })
}

const max_answers_per_student_per_day = 10_000

type AnswerId = Text where 1 <= it.size <= 100
type Milliseconds = Int where it >= 0

// `answer` has to be sent, and is null if the student gave none.
data Posted is Json { id: AnswerId, fact: Fact, answer: Int??, took_ms: Milliseconds }

data Marked is Json { outcome: Outcome, solution: Int, is_mastered: Bool, next_review: Date }

fn post_answer(tablet: SignedIn<Text>, edit tx: Tx, student_id: Int, posted: Posted) -> Marked {
  // What's saved is what was posted, with the server's day.
  claim before add_answer(_, _, id, answer) {
    id == posted.id
      and answer.fact == posted.fact
      and some(answer.given) == posted.answer
      and answer.took_ms == posted.took_ms
      and (any calendar.today() returned day { answer.day == day })
  }

  // It's judged by the student's own time limit, or if they have none, by the class's.
  claim before add_answer(_, saved_for, _, answer) {
    any planning.class_plan(_, _) returned class {
      answer.limit_ms == (saved_for.student.own_plan.time_limit_ms else class.time_limit_ms)
    }
  }

  // Cards are loaded under the student's lock, so another tablet's answer can't be overwritten.
  claim before cards.load(_, student) {
    any access.Classroom.lock_student(_, _, id) returned locked {
      id == student_id and locked.student == student
    }
  }

  // The cards that are saved are the loaded ones, with that answer recorded once.
  claim before cards.save_family(_, _, saved, family) {
    any cards.load(_, _) returned loaded {
      any add_answer(_, _, _, answer) returned _ {
        identical(saved, loaded.after(answer)) and family == answer.fact.family()
      }
    }
  }

  // The reply is about the cards that were saved.
  claim if succeeds {
    every cards.save_family(_, _, saved, family) returned _ {
      result.is_mastered == saved.has_mastered(posted.fact)
        and saved.next_review(family).map(date_of) == result.next_review
    }
  }

  // A tablet is told that its answer was taken only if it's a repeat, or its cards were saved.
  claim if succeeds { find_answer returned some(_) or cards.save_family returned _ }
  claim add_answer.calls.size <= 1

  classroom = access.lock_classroom_of(edit tx, tablet)
  answering = classroom.lock_student(edit tx, student_id)
  plan = answering.student.own_plan.in_force(planning.class_plan(edit tx, classroom))
  answer = Answer {
    fact: posted.fact,
    given: error.check_field("answer", posted.answer, "is needed"),
    took_ms: posted.took_ms,
    limit_ms: plan.time_limit_ms,
    day: calendar.today(),
  }

  family = answer.fact.family()
  var known = cards.load(edit tx, answering.student)
  earlier = find_answer(edit tx, answering, posted.id)
  if earlier is some(first) {
    if not is_repeat(answer, first) { fail error.conflict(code: "id_reused") }
  } else {
    add_answer(edit tx, answering, posted.id, answer)
    known = known.after(answer)
    cards.save_family(edit tx, answering, known, family)
  }

  Marked {
    outcome: (earlier else answer).outcome(),
    solution: answer.fact.solution(),
    is_mastered: known.has_mastered(answer.fact),
    next_review: date_of(known.next_review(family) else panic("an answer starts its family")),
  }
}

// The day and the time limit may have changed since the first was posted.
fn is_repeat(answer: Answer, first: Answer) -> Bool {
  answer.fact == first.fact and answer.given == first.given and answer.took_ms == first.took_ms
}

fn find_answer(edit tx: Tx, student: Answering, id: Str) -> Answer? {
  tx.one<Answer>("""
    select fact, given, took_ms, limit_ms, day - date '1970-01-01' as day
    from {student.answers()} where id = {id}
    """)
}

fn add_answer(edit tx: Tx, student: Answering, id: Str, answer: Answer) {
  date = date_of(answer.day)
  count = row.required(tx.one<Int>("select count(*) from {student.answers()} where day = {date}"))
  if count >= max_answers_per_student_per_day { fail error.conflict(code: "too_many_answers") }
  tx.must_change("""
    insert into {student.answers()} (id, fact, given, took_ms, limit_ms, day)
    values ({id}, {answer.fact}, {answer.given}, {answer.took_ms}, {answer.limit_ms}, {date})
    """)
}

pub fn families_answered(edit tx: Tx, student: Enrolled, day: Day) -> Set<Family> {
  answered =
    tx.all<Fact>("select distinct fact from {student.answers()} where day = {date_of(day)}")
  Set.of(answered.map(Fact.family))
}

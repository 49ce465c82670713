import json
import tasks
import server/scenarios { becomes_true, move_clock }
import server/test_db
import ./main { with_server }
import ./testing/scene { expect_one_winner, race_to_write, run_sql, skip_to, statuses }
import ./testing/school {
  Desk, TestClass, add_class, desk_in, logged_in, new_desk, new_student, new_tablet, post,
  student_path,
}

with scenarios

fn masters(desk: Desk, id: Str) -> Bool {
  post(desk, id, "3+5", 8).json_at("is_mastered") == "true"
}

fn saved_answers() -> Int { test_db.rows("select id from answer").size }

test "an answer is marked against the solution and the class's time limit" {
  with_server(() => {
    desk = new_desk("ann")
    expect post(desk, "a", "8-3", 4).body
      == `{"outcome":"wrong","solution":5,"is_mastered":false,"next_review":"2027-03-01"}`
    expect post(desk, "b", "4+4", 8, 3000).text_at("outcome") == "quick"
    expect post(desk, "c", "8-4", 4, 3001).text_at("next_review") == "2027-03-02"
    _ = desk.class.teacher.patch(desk.class.path, `{"time_limit_ms":5000}`)
    expect post(desk, "d", "8-4", 4, 3001).text_at("outcome") == "quick"
    expect post(desk, "c", "8-4", 4, 3001).text_at("outcome") == "slow"
  })
}

test "a pass is wrong, and a malformed answer isn't saved" {
  with_server(() => {
    tablet = new_desk("ann").tablet
    for body in [
      `{"id":"a","fact":"3+5","took_ms":900}`,
      `{"id":"a","fact":"3+5","answer":8}`,
      `{"id":"a","fact":"3+5","answer":8,"took_ms":-1}`,
      `{"id":"a","fact":"3-5","answer":8,"took_ms":900}`,
      `{"id":"","fact":"3+5","answer":8,"took_ms":900}`,
      `{"id":"\u0000","fact":"3+5","answer":8,"took_ms":900}`,
    ] {
      expect tablet.post("/students/1/answers", body).status() == 400
    }

    expect saved_answers() == 0
    passed = tablet.post("/students/1/answers", `{"id":"a","fact":"0+0","answer":null,"took_ms":9}`)
    expect passed.text_at("outcome") == "wrong"
  })
}

test "a time and an answer are whole numbers that fit 64 bits" {
  with_server(() => {
    desk = new_desk("ann")
    for body in [
      `{"id":"a","fact":"3+5","answer":8,"took_ms":1800.5}`,
      `{"id":"a","fact":"3+5","answer":8,"took_ms":9223372036854775808}`,
      `{"id":"a","fact":"3+5","answer":8.5,"took_ms":900}`,
      `{"id":"a","fact":"3+5","answer":9223372036854775808,"took_ms":900}`,
    ] {
      expect (body, desk.tablet.post("/students/1/answers", body).status()) == (body, 400)
    }

    expect desk.class.teacher.get("{student_path(desk)}/progress").json_at("items") == "[]"
    expect post(desk, "a", "3+5", 8, took_ms: 9223372036854775807).text_at("outcome") == "slow"
    expect post(desk, "b", "3+5", 8, took_ms: 0).text_at("outcome") == "quick"
    expect post(desk, "c", "3+5", -8).text_at("outcome") == "wrong"
  })
}

test "an answer's id has at most 100 bytes" {
  with_server(() => {
    desk = new_desk("ann")
    ids = ["a".repeat(100), "é".repeat(50), "a".repeat(101), "é".repeat(51)]
    expect statuses(ids.map(id => post(desk, id, "3+5", 8))) == [200, 200, 400, 400]
  })
}

test "days change at the school's midnight, and follow its daylight saving" {
  with_server(() => {
    desk = new_desk("ann")
    expect not masters(desk, "Monday morning")
    skip_to("2027-03-02T04:58:00Z")
    expect not masters(desk, "Monday 23:58")
    skip_to("2027-03-16T03:58:00Z")
    expect not masters(desk, "two weeks on, 23:58")
    skip_to("2027-03-16T04:00:00Z")
    expect masters(desk, "and two minutes later")
  })
}

test "a tablet can't post for another class's student" {
  with_server(() => {
    (anns, bos) = (new_desk("ann"), new_desk("bo"))
    expect post(Desk { ..copy anns, tablet: bos.tablet }, "a", "3+5", 8).status() == 404
    expect post(Desk { ..copy anns, tablet: anns.class.teacher }, "a", "3+5", 8).status() == 401
    expect saved_answers() == 0 and test_db.rows("select fact from card").is_empty()
  })
}

test "an answer that's sent again on later days counts once" {
  with_server(() => {
    desk = new_desk("ann")
    for day in 2..=4 {
      expect not masters(desk, "a")
      skip_to("2027-03-0{day}T15:00:00Z")
    }

    expect post(desk, "a", "3+5", 7).text_at("code") == "id_reused"
    expect saved_answers() == 1
  })
}

test "an id can't be used again for another fact or time, but a classmate can use it" {
  with_server(() => {
    desk = new_desk("ann")
    first = post(desk, "a", "3+5", 8)
    expect post(desk, "a", "3+5", 8).body == first.body
    expect post(desk, "a", "5+3", 8).text_at("code") == "id_reused"
    expect post(desk, "a", "3+5", 8, took_ms: 901).text_at("code") == "id_reused"
    classmate = Desk { ..copy desk, student_id: new_student(desk.class, "Max") }
    expect post(classmate, "a", "5+3", 8).status() == 200
    expect saved_answers() == 2
  })
}

fn set_limit(class: TestClass, limit_ms: Int) {
  body = json.object().put("time_limit_ms", limit_ms).finish()
  expect logged_in("admin").patch(class.path, body).status() == 200
}

test "each class has its own time limit" {
  with_server(() => {
    strict = new_desk("ann")
    easy = desk_in(add_class("ann", strict.class.teacher))
    set_limit(easy.class, 5000)
    expect post(strict, "a", "3+5", 8, 4000).text_at("outcome") == "slow"
    expect post(easy, "a", "3+5", 8, 4000).text_at("outcome") == "quick"
    expect easy.tablet.get("/students/{easy.student_id}/next").int_at("time_limit_ms") == 5000
  })
}

test "a new time limit neither gives nor takes away mastery" {
  with_server(() => {
    desk = new_desk("ann")
    for day in 1..=3 {
      _ = (post(desk, "quick {day}", "3+5", 8), post(desk, "slow {day}", "5+3", 8, 4000))
      move_clock(24h)
    }

    set_limit(desk.class, 5000)
    expect post(desk, "a", "5+3", 8, 4000).json_at("is_mastered") == "false"
    set_limit(desk.class, 1)
    expect masters(desk, "b")
  })
}

test "an answer and its card are saved together, whatever fails" {
  set_time_limit(5m)
  with_server(() => {
    desk = new_desk("ann")
    _ = simulate(() => post(desk, "a", "3+5", 8))
    expect becomes_true(2m, () => post(desk, "a", "3+5", 8).end is :status(200))
    expect saved_answers() == 1
    expect test_db.rows("select fact from card where quick_days = '\{2027-03-01}'").size == 1
  })
}

test "answers that two tablets post at once all count, once each" {
  with_server(() => {
    first = new_desk("ann")
    desks = [copy first, Desk { ..copy first, tablet: new_tablet(first.class).client }]
    simulate(only: [], () => {
      replies = tasks.map_index(4, i => post(desks[i % 2], "{i / 2}", "3+5", 8 + i / 2))
      expect statuses(replies) == [200, 200, 200, 200]
    })

    expect saved_answers() == 2
    expect test_db.rows(
      "select fact from card where missed_on is not null and cardinality(quick_days) = 1"
    ).size == 1
  })
}

fn add_9999_answers() {
  run_sql("""
    insert into answer
    select 1, n::text, '0+0', 0, 900, 3000, '2027-03-01' from generate_series(1, 9999) n
    """)
}

test "a student posts at most 10,000 answers a day" {
  with_server(() => {
    desk = new_desk("ann")
    add_9999_answers()
    expect post(desk, "a", "3+5", 8).status() == 200
    expect post(desk, "b", "3+5", 8).text_at("code") == "too_many_answers"
    skip_to("2027-03-02T15:00:00Z")
    expect post(desk, "b", "3+5", 8).status() == 200
  })
}

test "of three answers that are counted before any is saved, one gets the day's last place" {
  with_server(() => {
    first = new_desk("ann")
    desks = List.filled_by(3, _ => Desk { ..copy first, tablet: new_tablet(first.class).client })
    add_9999_answers()
    replies = race_to_write("answer", i => post(desks[i], "tablet {i}", "3+5", 8))
    expect_one_winner(replies, 200, "too_many_answers")
    classmate = Desk { ..copy first, student_id: new_student(first.class, "Max") }
    expect post(classmate, "a", "3+5", 8).status() == 200
  })
}

type Hours = Int where 0 <= it <= 30
data Try { after_hours: Hours, is_sum: Bool, is_right: Bool, is_quick: Bool }

// The proofs stop at the database and the clock, so this compares the whole server with the spec's
// words. New York is five hours behind UTC until March 14, which ten tries don't reach.
test "the server's mastery and reviews follow the rules, over any ten answers" (tries: [Try; 10]) {
  set_time_limit(5m)
  with_server(() => {
    desk = new_desk("ann")
    var recalled = Set<(Bool, Int)>(), hour = 4, review = ""
    for n, one in tries {
      hour += one.after_hours
      move_clock(1h * one.after_hours)
      (fact, solution) = if one.is_sum { ("4+4", 8) } else { ("8-4", 4) }
      given = if one.is_right { solution } else { 6 }
      reply = post(desk, "{n}", fact, given, if one.is_quick { 3000 } else { 3001 })
      if one.is_right and one.is_quick { recalled.add((one.is_sum, hour / 24)) }
      days = recalled.count(((is_sum, _)) => is_sum == one.is_sum)
      expect reply.json_at("is_mastered") == "{days >= 3}"
      if not one.is_right and n > 0 { expect reply.text_at("next_review") <= review }
      review = reply.text_at("next_review")
    }
  })
}

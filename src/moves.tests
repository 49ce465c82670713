// Moving a student to another class. access.tests has who may do it.
import tasks
import server/scenarios { Reply, TestClient, becomes_true, move_clock, wait }
import server/test_db
import ./main { with_server }
import ./testing/scene { expect_one_winner, race_to_write, run_sql, saved_progress, statuses }
import ./testing/school {
  Desk, TestClass, add_class, desk_in, drilled, fact_by_fact, logged_in, move_to, names, names_in,
  new_room, new_tablet, plan_class, plan_student, post, recall_family, student_path, student_reply,
}

with scenarios

// Ann has 2B, with Max and Zoe, and 2C, which is empty and has a time limit of 6000. Their ids are
// 1 and 2, and each has a tablet. `zoe_in_c` is how Zoe is reached once she has moved.
data TwoClasses {
  ann: TestClient,
  b: TestClass,
  c: TestClass,
  max: Desk,
  zoe: Desk,
  zoe_in_c: Desk,
}

fn two_classes() -> TwoClasses {
  room = new_room()
  c = add_class("ann", room.class.teacher)
  expect c.teacher.patch(c.path, `{"time_limit_ms":6000}`).status() == 200
  zoe_in_c = Desk { class: c, tablet: new_tablet(c).client, student_id: room.zoe.student_id }
  TwoClasses { ann: c.teacher, b: room.class, c, max: room.max, zoe: room.zoe, zoe_in_c }
}

const to_b = `{"class_id":1}`
const to_c = `{"class_id":2}`

fn change(desk: Desk, body: Str) -> Reply { desk.class.teacher.patch(student_path(desk), body) }

fn TwoClasses.move_zoe(self) { expect change(@zoe, to_c).body == `{"id":2,"name":"Zoe"}` }

fn add_to_c(count: Int) {
  run_sql("insert into student (class_id, name) select 2, 'Kit' from generate_series(1, {count})")
}

// Every list and report of the desk's class has just this student.
fn expect_alone(desk: Desk, name: Str) {
  (teacher, path) = (desk.class.teacher, desk.class.path)
  for listed in [
    teacher.get("{path}/students"),
    desk.tablet.get("/students"),
    teacher.get("{path}/progress"),
  ] {
    expect names_in(listed) == [name]
  }

  sheet = teacher.get("{path}/progress.csv").body.lines()
  expect sheet.size == 2 and sheet[1].starts_with("{desk.student_id},{name},")
}

test "a student who moves is in the new class's lists and reports, with all of their history" {
  with_server(() => {
    school = two_classes()
    for day in 1..=3 {
      recall_family(school.zoe, "{day}", "1+1")
      move_clock(24h)
    }

    _ = post(school.zoe, "missed", "3+5", 7)
    before = fact_by_fact(school.zoe)
    row_before = school.ann.get("{school.b.path}/progress.csv").body.lines()[2]
    school.move_zoe()

    expect_alone(school.zoe_in_c, "Zoe")
    expect_alone(school.max, "Max")
    report = school.ann.get("{school.c.path}/progress")
    expect report.json_at("items.0.mastered") == "[[1,1,2]]"
    expect report.json_at("items.0.shaky") == "[[3,5,8]]"
    expect school.ann.get("{school.c.path}/progress.csv").body.lines()[1] == row_before
    expect row_before.starts_with("2,Zoe,1,2,") and row_before.count("shaky") == 1
    expect fact_by_fact(school.zoe_in_c) == before
    expect school.ann.get("{student_path(school.zoe)}/progress").status() == 404
    expect change(school.zoe, to_c).status() == 404
  })
}

test "the new class's time limit judges new answers, and earlier ones stay as they were judged" {
  with_server(() => {
    school = two_classes()
    zoe = school.zoe_in_c
    expect post(school.zoe, "a", "3+5", 8, took_ms: 5000).text_at("outcome") == "slow"
    school.move_zoe()
    expect post(zoe, "a", "3+5", 8, took_ms: 5000).text_at("outcome") == "slow"
    expect post(zoe, "a", "3+5", 7).text_at("code") == "id_reused"
    expect quick_days(zoe) == "[]"
    expect zoe.tablet.get("/students/{zoe.student_id}/next").int_at("time_limit_ms") == 6000
    expect post(zoe, "b", "3+5", 8, took_ms: 5000).text_at("outcome") == "quick"
    expect quick_days(zoe) == `["2027-03-01"]`
  })
}

// Those of 3+5, if its family is the only one that the student has started.
fn quick_days(desk: Desk) -> Text {
  report = desk.class.teacher.get("{student_path(desk)}/progress")
  expect report.text_at("items.0.facts.0.fact") == "3+5"
  report.json_at("items.0.facts.0.quick_days")
}

test "a student's own plan moves with them, and the new class's fills it in" {
  with_server(() => {
    school = two_classes()
    _ = plan_class(school.b, `{"topics":["doubles"]}`)
    _ = plan_class(school.c, `{"topics":["make 10"],"families_per_day":8}`)
    _ = plan_student(school.zoe, `{"families_per_day":2}`)
    expect drilled(school.zoe) == "[0,0,0] [1,1,2]"
    school.move_zoe()
    expect student_reply(school.zoe_in_c).body
      == `{"topics":null,"families_per_day":2,"time_limit_ms":null,"in_force":{"families":[`
        + `[0,10,10],[1,9,10],[2,8,10],[3,7,10],[4,6,10],[5,5,10]],`
        + `"families_per_day":2,"time_limit_ms":6000}}`
    expect drilled(school.zoe_in_c) == "[0,10,10] [1,9,10]"
  })
}

test "families that were answered today in the old class use places in the new one" {
  with_server(() => {
    school = two_classes()
    _ = plan_class(school.c, `{"topics":["make 10"],"families_per_day":2}`)
    recall_family(school.zoe, "Monday", "1+1")
    school.move_zoe()
    expect drilled(school.zoe_in_c) == "[0,10,10]"
  })
}

test "a change to a student keeps the field that it leaves out" {
  with_server(() => {
    school = two_classes()
    expect change(school.zoe, `{"name":"Zoe B"}`).body == `{"id":2,"name":"Zoe B"}`
    expect names(school.b) == ["Max", "Zoe B"] and names(school.c).is_empty()
    expect change(school.zoe, `{"name":"Zoe C","class_id":2}`).body == `{"id":2,"name":"Zoe C"}`
    expect names(school.b) == ["Max"] and names(school.c) == ["Zoe C"]
    expect change(school.zoe_in_c, to_b).body == `{"id":2,"name":"Zoe C"}`
    expect names(school.b) == ["Max", "Zoe C"] and names(school.c).is_empty()
  })
}

test "a full class takes nobody new, but its own students can be sent to it" {
  with_server(() => {
    school = two_classes()
    add_to_c(200)
    refused = change(school.zoe, `{"name":"Zoe C","class_id":2}`)
    expect refused.status() == 409 and refused.text_at("code") == "too_many_students"
    expect names(school.b) == ["Max", "Zoe"] and names(school.c).size == 200

    kit = Desk { ..copy school.zoe_in_c, student_id: 3 }
    expect change(kit, to_c).body == `{"id":3,"name":"Kit"}`
    expect change(kit, `{"name":"Kat","class_id":2}`).body == `{"id":3,"name":"Kat"}`
    expect school.ann.delete(student_path(kit)).status() == 204
    school.move_zoe()
    expect names(school.c).size == 200

    // She isn't in 2B any more, which is said before that 2C is full. Leaving it needs no room.
    expect change(school.zoe, to_c).status() == 404
    expect change(school.zoe_in_c, to_b).status() == 200
  })
}

test "a change that's refused changes nothing, not even the name" {
  with_server(() => {
    school = two_classes()
    for (body, status) in [
      ("\{}", 400),
      ("", 400),
      (`{"name":null}`, 400),
      (`{"class_id":null}`, 400),
      (`{"class_id":"2C"}`, 400),
      (`{"class_id":"2"}`, 400),
      (`{"class_id":1.5}`, 400),
      (`{"class_id":9223372036854775808}`, 400),
      (`{"name":"","class_id":2}`, 400),
      (`{"name":null,"class_id":2}`, 400),
      (`{"name":"\u0000","class_id":2}`, 400),
      (`{"name":"Zoe C","class_id":null}`, 400),
      (`{"name":"Zoe C","class":2}`, 400),
      (`{"name":"Zoe C","class_id":999999}`, 404),
      (`{"name":"Zoe C","class_id":0}`, 404),
      (`{"name":"Zoe C","class_id":-1}`, 404),
    ] {
      expect (body, Int(change(school.zoe, body).status())) == (body, status)
      expect names(school.b) == ["Max", "Zoe"] and names(school.c).is_empty()
    }

    expect change(school.zoe, "\{}").body == `{"error":"name: is needed","field":"name"}`

    // She isn't in 2C, so her address there can neither keep her nor fetch her.
    for body in [to_b, to_c] { expect change(school.zoe_in_c, body).status() == 404 }
  })
}

test "deleting the old class leaves a student who has moved alone" {
  with_server(() => {
    school = two_classes()
    _ = post(school.zoe, "a", "3+5", 8)
    plan = plan_student(school.zoe, `{"time_limit_ms":4000}`)
    expect logged_in("admin").patch(student_path(school.zoe), to_c).status() == 200
    expect school.ann.delete(school.b.path).status() == 204
    expect student_reply(school.zoe_in_c).body == plan.body
    expect quick_days(school.zoe_in_c) == `["2027-03-01"]`
    expect post(school.zoe_in_c, "b", "5+3", 8, took_ms: 4001).text_at("outcome") == "slow"
    expect test_db.rows("select id from answer order by id") == [["a"], ["b"]]
  })
}

// The two who move come from different classes, so only 2C's lock can make them take turns.
test "of two students who are moved and one who's added at once, one gets the last place" {
  with_server(() => {
    school = two_classes()
    add_to_c(199)
    movers = [copy school.zoe, desk_in(add_class("ann", school.ann))]
    replies = race_to_write("student", i => {
      if i < 2 { return change(movers[i], `{"name":"Winner","class_id":2}`) }
      wait(300ms)
      school.ann.post("{school.c.path}/students", `{"name":"Winner"}`)
    })

    expect_one_winner(replies, 200, "too_many_students")
    expect names(school.c).size == 200
    expect test_db.rows("select class_id from student where name = 'Winner'") == [["2"]]
  })
}

test "a student who's sent to three classes at once ends up in one of them" {
  with_server(() => {
    school = two_classes()
    classes = [copy school.c, add_class("ann", school.ann), add_class("ann", school.ann)]
    replies = race_to_write("student", i => change(school.zoe, move_to(classes[i])))
    expect statuses(replies).sorted() == [200, 404, 404] and names(school.b) == ["Max"]
    for i, class in classes {
      expect names(class).size == if replies[i].status() == 200 { 1 } else { 0 }
    }
  })
}

test "two classes can swap students at once" {
  with_server(() => {
    school = two_classes()
    school.move_zoe()
    replies = simulate(only: [], () => {
      tasks.map_index(2, i => change([school.max, school.zoe_in_c][i], [to_c, to_b][i]))
    })

    expect statuses(replies) == [200, 200]
    expect names(school.b) == ["Zoe"] and names(school.c) == ["Max"]
  })
}

// The first answer holds Zoe's lock, so the move waits for it, and the second answer for the move.
test "an answer from the old class is saved before the move, by the old limit, or not at all" {
  with_server(() => {
    school = two_classes()
    other = Desk { ..copy school.zoe, tablet: new_tablet(school.b).client }
    replies = race_to_write("answer", i => {
      wait(300ms * i)
      match i {
        0 => post(school.zoe, "held up", "3+5", 8, took_ms: 5000)
        1 => {
          moved = change(school.zoe, to_c)
          expect test_db.rows("select id from answer") == [["held up"]]
          moved
        }
        else => post(other, "too late", "3+5", 8)
      }
    })

    expect statuses(replies) == [200, 200, 404] and replies[0].text_at("outcome") == "slow"
    expect test_db.rows("select id from answer") == [["held up"]]
    expect school.ann.get("{school.c.path}/progress").json_at("items.0.shaky") == "[[3,5,8]]"
  })
}

test "a move and the deleting of either class take turns" {
  // Which class is deleted, whether that comes first, and the class that Zoe is left in.
  (deleted, is_first, left_in): (Int, Bool, Text?) =
    each((1, false, some("2")), (1, true, none), (2, false, none), (2, true, some("1")))
  with_server(() => {
    school = two_classes()
    _ = post(school.zoe, "a", "3+5", 8)
    replies = race_to_write(if is_first { "class" } else { "student" }, i => {
      wait(300ms * i)
      if i == (if is_first { 0 } else { 1 }) { return school.ann.delete("/classes/{deleted}") }
      change(school.zoe, to_c)
    })

    expect statuses(replies) == if is_first { [204, 404, 404] } else { [200, 204, 404] }
    expect becomes_true(1m, () => {
      found = test_db.rows("select class_id from student join answer on student_id = student.id")
      found == if left_in is none { [] } else { [[left_in]] }
    })
  })
}

test "a student's class and name change together, whatever fails" {
  set_time_limit(5m)
  with_server(() => {
    school = two_classes()
    _ = post(school.zoe, "a", "3+5", 7)
    before = fact_by_fact(school.zoe)
    moved = simulate(() => change(school.zoe, `{"name":"Zoe C","class_id":2}`))
    expect becomes_true(2m, () => school.ann.get("/classes").end is :status(200))
    is_in_c = names(school.c) == ["Zoe C"]
    if moved.end is :status(200) { expect is_in_c }
    if is_in_c {
      expect names(school.b) == ["Max"]
      expect fact_by_fact(school.zoe_in_c) == before.replace("Zoe", "Zoe C")
    } else {
      expect names(school.c).is_empty() and fact_by_fact(school.zoe) == before
    }
  })
}

test "a move that repeats its idempotency key gets the first reply, and isn't made again" {
  with_server(() => {
    school = two_classes()
    keyed = school.ann.with_header("idempotency-key", "6f1c2b9e-move-zoe")
    first = keyed.patch(student_path(school.zoe), to_c)
    expect first.status() == 200 and keyed.patch(student_path(school.zoe), to_c).body == first.body
    expect change(school.zoe_in_c, to_b).status() == 200
    expect keyed.patch(student_path(school.zoe), to_c).body == first.body
    expect names(school.b) == ["Max", "Zoe"]
  })
}

type Step = move | answer_at_once | answer_in_5s | answer_wrongly | next_day
type Which = Int where 0 <= it <= 1

// A step is for Max or Zoe, and uses 2B or 2C as the class to go to, or the one whose tablet posts.
test "whatever moves they make, students are in one class each and keep their progress" (
  steps: [(Step, Which, Which); 12],
) {
  set_time_limit(5m)
  with_server(() => {
    school = two_classes()
    (classes, tablets) = ([school.b, school.c], [school.zoe.tablet, school.zoe_in_c.tablet])
    var class_of = [0, 0]
    for n, (step, student, chosen) in steps {
      own = class_of[student]
      desk = Desk { class: classes[own], tablet: tablets[chosen], student_id: student + 1 }
      match step {
        :move => {
          before = (saved_progress(), fact_by_fact(desk))
          expect change(desk, move_to(classes[chosen])).status() == 200
          expect (saved_progress(), fact_by_fact(Desk { ..copy desk, class: classes[chosen] }))
            == before
          class_of[student] = chosen
        }
        :next_day => move_clock(24h)
        else => {
          (given, took_ms, outcome): (Int, Int, Str) = match step {
            :answer_wrongly => (7, 900, "wrong")
            :answer_in_5s => (8, 5000, ["slow", "quick"][own])
            else => (8, 900, "quick")
          }

          reply = post(desk, "{n}", "4+4", given, took_ms)
          if chosen == own {
            expect reply.text_at("outcome") == outcome
          } else {
            expect reply.status() == 404
          }
        }
      }

      for i, name in ["Max", "Zoe"] {
        expect classes.map(class => names(class).has(name)) == [class_of[i] == 0, class_of[i] == 1]
      }
    }
  })
}

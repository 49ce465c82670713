import json
import server/access_test { Customer }
import server/scenarios { anonymous, wait }
import server/test_db
import server/two_worlds
import ./main { with_server }
import ./testing/scene { race_to_write, run_sql, statuses }
import ./testing/school {
  Desk, add_class, desk_in, logged_in, move_to, new_class, new_desk, new_student, new_tablet,
  new_teacher, plan_class, plan_student, post, student_path, taught_by, try_hand_over,
}

with scenarios

fn set_up_class(name: Str) -> Customer {
  desk = new_desk(name)
  (teacher, path) = (copy desk.class.teacher, copy desk.class.path)

  // The admin adds it, or the test's own hand-over would end it before it's revoked.
  lost = new_tablet(taught_by(desk.class, "admin"))
  _ = post(desk, "{name}'s answer", "3+5", 7)

  // A plan has no text of a teacher's own, so these numbers are what tell two classes' apart.
  _ = plan_class(desk.class, json.object().put("families_per_day", 40 + name.size).finish())
  _ = plan_student(desk, json.object().put("time_limit_ms", 987_654_320 + name.size).finish())

  // The test copies this move, with each customer's ids in the address and in the body.
  other = add_class(name, teacher)
  leaver = "{other.path}/students/{new_student(other, "{name}'s newcomer")}"
  expect teacher.patch(leaver, move_to(desk.class)).status() == 200
  Customer {
    people: [copy teacher, desk.tablet],
    staff: [logged_in("admin")],
    staff_only: ["/teachers/*", "/classes/:class_id/teacher"],
    refused: [(desk.tablet, "/classes/*")],
    leavers: [
      (lost.client, logged_in("admin").new_request("DELETE", "{path}/tablets/{lost.id}", "")),
    ],
  }
}

// If both counted from 1, the test could take a teacher's own class for another's student.
fn with_distinct_ids(scene: fn()) {
  with_server(() => {
    run_sql("alter sequence student_id_seq restart 5001")
    scene()
  })
}

// This finds each route by itself, including any that's added later.
test "each route keeps one class's teacher and tablets out of another class" {
  set_time_limit(5m)
  access_test.run(with_distinct_ids, set_up_class, [
    // An invitation works for whoever holds its code, and has nothing to do with a tablet's key.
    :shared_input("POST /join", "code"),
    :outlives_removal("POST /join"),
  ])
}

// Tries each of a tablet's routes on its own student and on another class's.
fn expect_kept_to_its_class(own: Desk, other: Desk) {
  saved = test_db.rows("select * from answer order by student_id, id")
  expect post(Desk { ..copy other, tablet: own.tablet }, "stray", "3+5", 8).status() == 404
  expect own.tablet.get("/students/{other.student_id}/next").status() == 404
  expect test_db.rows("select * from answer order by student_id, id") == saved

  expect post(own, "a", "3+5", 8).status() == 200
  expect own.tablet.get("/students/{own.student_id}/next").status() == 200
  roster = own.tablet.get("/students")
  expect roster.int_at("items.size") == 1 and roster.int_at("items.0.id") == own.student_id
}

// The admin reaches every class, but a key that the admin makes doesn't.
test "a tablet is kept to its class, even if its teacher has another" {
  is_admin = each(false, true)
  with_server(() => {
    (name, teacher) = if is_admin {
      ("admin", logged_in("admin"))
    } else {
      ("ann", new_teacher("ann").client)
    }

    (first, second) = (desk_in(add_class(name, teacher)), desk_in(add_class(name, teacher)))
    expect_kept_to_its_class(first, second)
    expect_kept_to_its_class(second, first)
  })
}

test "a teacher can't reach one class's students or tablets through their other class" {
  with_server(() => {
    first = new_desk("ann")
    (ann, second) = (copy first.class.teacher, desk_in(add_class("ann", first.class.teacher)))
    _ = post(first, "a", "3+5", 7)
    student = "{second.class.path}/students/{first.student_id}"
    tablet_id = ann.get("{first.class.path}/tablets").text_at("items.0.id")
    expect ann.get("{student}/progress").status() == 404
    expect ann.patch(student, `{"name":"Zoe"}`).status() == 404
    expect ann.delete(student).status() == 404
    expect ann.delete("{second.class.path}/tablets/{tablet_id}").status() == 404
    expect ann.get("{second.class.path}/progress").json_at("items")
      == `[{"id":2,"name":"ann's student","mastered":[],"shaky":[],"planned":66,"planned_mastered":0}]`

    expect ann.delete(second.class.path).status() == 204
    expect post(first, "b", "3+5", 8).status() == 200
  })
}

test "the admin's tablet stays with a class that's handed over, and gains no other class" {
  with_server(() => {
    (ann, bo) = (new_teacher("ann"), new_teacher("bo"))
    moved = desk_in(taught_by(add_class("ann", ann.client), "admin"))
    (kept, bos) = (desk_in(add_class("ann", ann.client)), desk_in(add_class("bo", bo.client)))
    expect try_hand_over(logged_in("admin"), moved.class.path, bo.id).status() == 200
    for other in [kept, bos] {
      expect_kept_to_its_class(moved, other)
      expect_kept_to_its_class(other, moved)
    }
  })
}

test "a class that's handed over is closed to its old teacher, and open to its new one" {
  with_server(() => {
    (class, bo) = (new_class("ann"), new_teacher("bo"))
    desk = desk_in(taught_by(class, "admin"))  // So its tablet outlasts the hand-over.
    (ann, path) = (copy class.teacher, copy class.path)
    tablet = "{path}/tablets/{ann.get("{path}/tablets").text_at("items.0.id")}"
    student = "{path}/students/{desk.student_id}"
    expect try_hand_over(logged_in("admin"), desk.class.path, bo.id).status() == 200
    expect ann.get("/classes").int_at("items.size") == 0

    reads = [
      "{path}/students",
      "{path}/tablets",
      "{path}/progress",
      "{path}/progress.csv",
      "{student}/progress",
    ]
    for address in reads {
      expect ann.get(address).status() == 404 and bo.client.get(address).status() == 200
    }

    for (method, address, body, status) in [
      ("PATCH", path, "\{}", 200),
      ("POST", "{path}/students", `{"name":"Zoe"}`, 201),
      ("PATCH", student, `{"name":"Max"}`, 200),
      ("DELETE", student, "", 204),
      ("DELETE", tablet, "", 204),
    ] {
      expect ann.call(method, address, body).status() == 404
      expect bo.client.call(method, address, body).status() == status
    }

    expect desk.tablet.get("/students").status() == 401
    expect ann.post("{path}/tablets", `{"name":"Red","password":"ann's password"}`).status() == 404
  })
}

test "only the admin moves a student between two teachers' classes" {
  with_server(() => {
    (anns, bos) = (new_desk("ann"), new_desk("bo"))
    (ann, bo, address) = (copy anns.class.teacher, copy bos.class.teacher, student_path(anns))
    moved = Desk { ..copy bos, student_id: anns.student_id }
    expect post(anns, "a", "3+5", 7).status() == 200
    report = ann.get("{address}/progress").body
    expect anns.tablet.patch(address, move_to(bos.class)).status() == 401
    for teacher in [ann, bo] {
      for path in [copy address, student_path(moved)] {
        expect teacher.patch(path, move_to(bos.class)).status() == 404
      }
    }

    expect logged_in("admin").patch(address, move_to(bos.class)).status() == 200
    expect bo.get("{student_path(moved)}/progress").body == report
    expect post(moved, "b", "3+5", 8).status() == 200
    for path in [address, student_path(moved)] {
      expect ann.get("{path}/progress").status() == 404 and ann.get("{path}/plan").status() == 404
      expect ann.patch(path, move_to(anns.class)).status() == 404
      expect ann.delete(path).status() == 404
    }

    // Her old tablet works, but not for her, even to retry an answer that it had posted.
    expect anns.tablet.get("/students").int_at("items.size") == 0
    expect anns.tablet.get("/students/{anns.student_id}/next").status() == 404
    for id in ["a", "c"] { expect post(anns, id, "3+5", 7).status() == 404 }
  })
}

test "a move can't tell another teacher's class from one that doesn't exist, even if it's full" {
  with_server(() => {
    (anns, bos) = (new_desk("ann"), new_class("bo"))
    run_sql("insert into student (class_id, name) select 2, 'Kit' from generate_series(1, 200)")
    refusals = [move_to(bos), `{"class_id":999999}`].map(body => {
      anns.class.teacher.patch(student_path(anns), body)
    })

    expect refusals[0].status() == 404 and refusals[0].body == refusals[1].body
  })
}

// Ann's move is let in while the hand-over is held up, so only the lock's own check can refuse it.
test "a move can't be saved after either of its classes has been handed over" {
  is_old_class = each(false, true)
  with_server(() => {
    (desk, bo, admin) = (new_desk("ann"), new_teacher("bo"), logged_in("admin"))
    other = add_class("ann", desk.class.teacher)
    handed = if is_old_class { copy desk.class.path } else { copy other.path }
    replies = race_to_write("class", i => {
      wait(300ms * i)
      if i > 0 {
        return other.teacher.patch(student_path(desk), move_to(other))
      }

      try_hand_over(admin, handed, bo.id)
    })

    expect statuses(replies) == [200, 404, 404]
    expect test_db.rows("select class_id from student") == [["1"]]
  })
}

// The old teacher's change is held up after they've been let in, as when a tablet is posting.
test "an old teacher's change can't be saved after their class has been handed over" {
  change = each(0..7)
  with_server(() => {
    (desk, bo, admin) = (new_desk("ann"), new_teacher("bo"), logged_in("admin"))
    (ann, path) = (copy desk.class.teacher, copy desk.class.path)
    (students, tablets) = ("{path}/students", "{path}/tablets")
    (student, tablet) = (desk.student_id, ann.get(tablets).text_at("items.0.id"))
    plan = "{students}/{student}/plan"
    (table_name, list, method, address, body, status): (
      Sql,
      Text,
      Str,
      Text,
      Str,
      Int,
    ) = match change {
      0 => ("student", students, "DELETE", "{students}/{student}", "", 204)
      1 => ("student", students, "PATCH", "{students}/{student}", `{"name":"Max"}`, 200)
      2 => ("student", students, "POST", students, `{"name":"Max"}`, 201)
      3 => ("st_key", tablets, "DELETE", "{tablets}/{tablet}", "", 204)
      4 => ("class", "{path}/plan", "PUT", "{path}/plan", `{"families_per_day":2}`, 200)
      5 => ("student", plan, "PUT", plan, `{"families_per_day":2}`, 200)
      else =>
        ("st_key", tablets, "POST", tablets, `{"name":"Red","password":"ann's password"}`, 201)
    }

    replies = race_to_write(table_name, i => {
      wait(300ms * i)
      if i != 1 { return ann.call(method, address, body) }
      _ = try_hand_over(admin, path, bo.id)
      bo.client.get(list)
    })

    // What the new teacher first saw is still so.
    expect replies[1].body == bo.client.get(list).body
    expect statuses(replies) == [status, 200, 404]
  })
}

// A count, an order or a refusal could give these away without showing them.
test "nobody outside a class can learn a student's name, or that they've answered" {
  set_time_limit(10m)
  two_worlds.run(with_server, worlds => {
    (zoes, bos) = (new_desk("ann"), new_desk("bo"))
    next_door = desk_in(add_class("ann", zoes.class.teacher))
    outsiders = [copy next_door.tablet, copy bos.class.teacher, copy bos.tablet, anonymous()]
    _ = worlds.secretly(owner: zoes.class.teacher, outsiders: outsiders, () => {
      _ = post(zoes, "a", "3+5", 7)
      zoes.class.teacher.patch("{zoes.class.path}/students/{zoes.student_id}", `{"name":"Zoe"}`)
    })

    // It would tell if the name or the answer's id were refused as taken.
    _ = bos.class.teacher.post("{bos.class.path}/students", `{"name":"Zoe"}`)
    for desk in [next_door, bos] {
      _ = post(Desk { ..copy zoes, tablet: desk.tablet }, "a", "3+5", 8)
      _ = post(desk, "a", "3+5", 8)
    }
  })
}

import tasks
import server/scenarios { Reply, move_clock, wait }
import ./main { with_server }
import ./testing/scene { race_to_write }
import ./testing/school {
  Desk, TestClass, add_class, logged_in, new_class, new_room, new_tablet, new_teacher, plan_class,
  plan_student, post, student_path, student_reply, try_hand_over,
}

with scenarios

fn class_reply(class: TestClass) -> Reply { class.teacher.get("{class.path}/plan") }

test "a class's plan shows its topics as they were sent, and their families in order" {
  with_server(() => {
    class = new_class("ann")
    reply = plan_class(class, `{"topics":["8-3","make 10","doubles"]}`)
    expect reply.body
      == `{"topics":["8-3","make 10","doubles"],"families_per_day":null,"in_force":{"families":[`
        + `[3,5,8],[0,10,10],[1,9,10],[2,8,10],[3,7,10],[4,6,10],[5,5,10],[0,0,0],[1,1,2],[2,2,4],`
        + `[3,3,6],[4,4,8],[6,6,12],[7,7,14],[8,8,16],[9,9,18],[10,10,20]],`
        + `"families_per_day":null,"time_limit_ms":3000}}`
    expect class_reply(class).body == reply.body
  })
}

test "a PUT replaces the whole of one class's plan" {
  with_server(() => {
    class = new_class("ann")
    other = add_class("ann", class.teacher)
    unset = class_reply(class)
    expect unset.json_at("topics") == "null" and unset.int_at("in_force.families.size") == 66

    _ = plan_class(class, `{"topics":["doubles"],"families_per_day":1}`)
    expect class_reply(other).body == unset.body
    reply = plan_class(class, `{"families_per_day":66}`)
    expect reply.json_at("topics") == "null" and reply.int_at("in_force.families_per_day") == 66
    expect plan_class(class, each("\{}", `{"topics":null,"families_per_day":null}`)).body
      == unset.body
  })
}

fn doubles_times(count: Size) -> Text {
  json.object().put("topics", List.filled(count, "doubles")).finish()
}

fn bad_plans() -> List<Text> {
  [
    `{"topics":[]}`,
    `{"topics":["11+1"]}`,
    `{"topics":["make 21"]}`,
    `{"topics":["make 10","triples"]}`,
    doubles_times(101),
    `{"topics":"doubles"}`,
    `{"topics":[null]}`,
    `{"topics":[10]}`,
    `{"families_per_day":0}`,
    `{"families_per_day":67}`,
    `{"families_per_day":1.5}`,
    `{"families_per_day":"2"}`,
    `{"time_limit_ms":0}`,
    `{"topic":["make 10"]}`,
    "[]",
    "null",
    "",
  ]
}

test "a bad plan for a class changes nothing" {
  with_server(() => {
    class = new_class("ann")
    expect plan_class(class, doubles_times(100)).int_at("topics.size") == 100
    before = plan_class(class, `{"topics":["doubles"]}`)
    for body in bad_plans() + [`{"time_limit_ms":3000}`, `{"time_limit_ms":null}`] {
      expect (body, class.teacher.put("{class.path}/plan", body).status()) == (body, 400)
      expect class_reply(class).body == before.body
    }
  })
}

test "a bad plan for a student changes nothing" {
  with_server(() => {
    zoe = new_room().zoe
    before = plan_student(zoe, `{"topics":["8-3"],"families_per_day":4,"time_limit_ms":1}`)
    for body in bad_plans() {
      expect (body, zoe.class.teacher.put("{student_path(zoe)}/plan", body).status()) == (body, 400)
      expect student_reply(zoe).body == before.body
    }
  })
}

test "where a student's field isn't set, the class's current one applies" {
  with_server(() => {
    room = new_room()
    _ = plan_student(room.zoe, `{"topics":["doubles"],"families_per_day":4,"time_limit_ms":1}`)
    reply = plan_student(room.zoe, `{"topics":["8-3"],"families_per_day":null}`)
    expect reply.body
      == `{"topics":["8-3"],"families_per_day":null,"time_limit_ms":null,`
        + `"in_force":{"families":[[3,5,8]],"families_per_day":null,"time_limit_ms":3000}}`
    expect student_reply(room.zoe).body == reply.body

    _ = plan_class(room.class, `{"topics":["make 0"],"families_per_day":8}`)
    _ = room.class.teacher.patch(room.class.path, `{"time_limit_ms":5000}`)
    _ = room.class.teacher.patch(student_path(room.zoe), `{"name":"Zoë"}`)
    expect student_reply(room.zoe).json_at("in_force")
      == `{"families":[[3,5,8]],"families_per_day":8,"time_limit_ms":5000}`
    expect student_reply(room.max).body
      == `{"topics":null,"families_per_day":null,"time_limit_ms":null,`
        + `"in_force":{"families":[[0,0,0]],"families_per_day":8,"time_limit_ms":5000}}`
  })
}

test "a student's own time limit judges their answers, once" {
  with_server(() => {
    room = new_room()
    _ = plan_class(room.class, `{"topics":["within 10"],"families_per_day":8}`)
    _ = plan_student(room.zoe, `{"topics":["doubles"],"time_limit_ms":6000}`)
    for (desk, families, limit, outcome) in [
      (room.zoe, 11, 6000, "quick"),
      (room.max, 36, 3000, "slow"),
    ] {
      reply = student_reply(desk)
      expect reply.int_at("in_force.families.size") == families
      expect reply.int_at("in_force.families_per_day") == 8
      expect reply.int_at("in_force.time_limit_ms") == limit
      expect desk.tablet.get("/students/{desk.student_id}/next").int_at("time_limit_ms") == limit
      expect post(desk, "a", "3+5", 8, took_ms: 6000).text_at("outcome") == outcome
    }

    expect plan_student(room.zoe, "\{}").body == student_reply(room.max).body
    expect post(room.zoe, "a", "3+5", 8, took_ms: 6000).text_at("outcome") == "quick"
    expect post(room.zoe, "b", "3+5", 8, took_ms: 6000).text_at("outcome") == "slow"
    report = room.class.teacher.get("{student_path(room.zoe)}/progress")
    expect report.json_at("items.0.facts.0.quick_days") == `["2027-03-01"]`
  })
}

test "mastery goes by a student's own limit, whether it's longer or shorter than the class's" {
  with_server(() => {
    room = new_room()
    _ = plan_student(room.zoe, `{"time_limit_ms":6000}`)
    _ = plan_student(room.max, `{"time_limit_ms":1000}`)
    for day in 1..=3 {
      expect post(room.zoe, "{day}", "3+5", 8, 6000).json_at("is_mastered") == "{day == 3}"
      expect post(room.max, "{day}", "3+5", 8, 1001).json_at("is_mastered") == "false"
      move_clock(24h)
    }
  })
}

test "plans are for the class's teacher and the admin, and go with the class when it's handed over" {
  with_server(() => {
    (room, bo, admin) = (new_room(), new_teacher("bo"), logged_in("admin"))
    ann = room.class.teacher
    plans = [
      ("{room.class.path}/plan", plan_class(room.class, `{"topics":["doubles"]}`).body),
      ("{student_path(room.zoe)}/plan", plan_student(room.zoe, `{"time_limit_ms":6000}`).body),
    ]
    for (path, saved) in plans {
      for (client, status) in [(bo.client, 404), (room.zoe.tablet, 401)] {
        expect client.get(path).status() == status and client.put(path, "\{}").status() == status
      }

      expect admin.get(path).body == saved
    }

    elsewhere = "{add_class("ann", ann).path}/students/{room.zoe.student_id}/plan"
    expect ann.get(elsewhere).status() == 404 and ann.put(elsewhere, "\{}").status() == 404
    expect admin.put("{student_path(room.max)}/plan", `{"families_per_day":3}`).status() == 200

    expect try_hand_over(admin, room.class.path, bo.id).status() == 200
    for (path, saved) in plans {
      expect ann.get(path).status() == 404 and ann.put(path, "\{}").status() == 404
      expect bo.client.get(path).body == saved
    }
  })
}

test "of two plans that are put at once, one is kept whole" {
  is_for_zoe = each(false, true)
  with_server(() => {
    room = new_room()
    path = "{if is_for_zoe { student_path(room.zoe) } else { room.class.path }}/plan"
    bodies = [`{"topics":["doubles"]}`, `{"families_per_day":3}`]
    replies =
      simulate(only: [], () => tasks.map_index(2, i => room.class.teacher.put(path, bodies[i])))
    expect replies.map(reply => reply.int_at("in_force.families.size")) == [11, 66]
    expect replies.map(reply => reply.json_at("families_per_day")) == ["null", "3"]
    kept = room.class.teacher.get(path)
    expect replies.any(reply => reply.body == kept.body)
  })
}

// The first answer holds Zoe's lock, so the plan waits for it, and the second answer for the plan.
test "an answer that was waiting while a student's limit changed is judged by the new one" {
  with_server(() => {
    room = new_room()
    other = Desk { ..copy room.zoe, tablet: new_tablet(room.class).client }
    replies = race_to_write("answer", i => {
      wait(300ms * i)
      match i {
        0 => post(room.zoe, "a", "3+5", 8, took_ms: 6000)
        1 => plan_student(room.zoe, `{"time_limit_ms":6000}`)
        else => post(other, "b", "3+5", 8, took_ms: 6000)
      }
    })

    expect replies[0].text_at("outcome") == "slow" and replies[2].text_at("outcome") == "quick"
  })
}

import server/scenarios { move_clock, Reply, TestClient }
import ./answers { Desk, post }
import ./main { with_old_rows, with_server }
import ./students { TestClass, add_class, new_class, new_student }
import ./tablets { new_tablet }

with scenarios

// Ann's class, whose two students share a tablet.
pub data Room { class: TestClass, max: Desk, zoe: Desk }

pub fn new_room() -> Room {
  class = new_class("ann")
  tablet = new_tablet(class).client
  Room {
    class,
    max: Desk { class, tablet, student_id: new_student(class, "Max") },
    zoe: Desk { class, tablet, student_id: new_student(class, "Zoe") },
  }
}

pub fn plan_class(class: TestClass, body: Str) -> Reply {
  reply = class.teacher.put("{class.path}/plan", body)
  expect reply.status() == 200
  reply
}

pub fn student_path(desk: Desk) -> Text { "{desk.class.path}/students/{desk.student_id}" }

pub fn plan_student(desk: Desk, body: Str) -> Reply {
  reply = desk.class.teacher.put("{student_path(desk)}/plan", body)
  expect reply.status() == 200
  reply
}

fn student_reply(desk: Desk) -> Reply { desk.class.teacher.get("{student_path(desk)}/plan") }

fn class_reply(class: TestClass) -> Reply { class.teacher.get("{class.path}/plan") }

test "a class's plan shows its topics as they were sent, and their families in order" {
  with_server(() => {
    class = new_class("ann")
    reply = plan_class(class, `{"topics":["8-3","make 10","doubles"]}`)
    expect reply.body
      == `{"topics":["8-3","make 10","doubles"],"families_per_day":null,"in_force":{"families":[`
        + `[3,5,8],[0,10,10],[1,9,10],[2,8,10],[3,7,10],[4,6,10],[5,5,10],[0,0,0],[1,1,2],[2,2,4],`
        + `[3,3,6],[4,4,8],[6,6,12],[7,7,14],[8,8,16],[9,9,18],[10,10,20]],`
        + `"families_per_day":null,"time_limit_ms":3000}}`
    expect class_reply(class).body == reply.body
  })
}

test "a PUT replaces the whole of one class's plan" {
  with_server(() => {
    class = new_class("ann")
    other = add_class("ann", class.teacher)
    unset = class_reply(class)
    expect unset.json_at("topics") == "null" and unset.int_at("in_force.families.size") == 66

    _ = plan_class(class, `{"topics":["doubles"],"families_per_day":1}`)
    expect class_reply(other).body == unset.body
    reply = plan_class(class, `{"families_per_day":66}`)
    expect reply.json_at("topics") == "null" and reply.int_at("in_force.families_per_day") == 66
    expect plan_class(class, each("\{}", `{"topics":null,"families_per_day":null}`)).body
      == unset.body
  })
}

fn doubles_times(count: Size) -> Text {
  json.object().put("topics", List.filled(count, "doubles")).finish()
}

fn bad_plans() -> List<Text> {
  [
    `{"topics":[]}`,
    `{"topics":["11+1"]}`,
    `{"topics":["make 21"]}`,
    `{"topics":["make 10","triples"]}`,
    doubles_times(101),
    `{"topics":"doubles"}`,
    `{"topics":[null]}`,
    `{"topics":[10]}`,
    `{"families_per_day":0}`,
    `{"families_per_day":67}`,
    `{"families_per_day":1.5}`,
    `{"families_per_day":"2"}`,
    `{"time_limit_ms":0}`,
    `{"topic":["make 10"]}`,
    "[]",
    "null",
    "",
  ]
}

test "a bad plan for a class changes nothing" {
  with_server(() => {
    class = new_class("ann")
    expect plan_class(class, doubles_times(100)).int_at("topics.size") == 100
    before = plan_class(class, `{"topics":["doubles"]}`)
    for body in bad_plans() + [`{"time_limit_ms":3000}`, `{"time_limit_ms":null}`] {
      expect (body, class.teacher.put("{class.path}/plan", body).status()) == (body, 400)
      expect class_reply(class).body == before.body
    }
  })
}

test "a bad plan for a student changes nothing" {
  with_server(() => {
    zoe = new_room().zoe
    before = plan_student(zoe, `{"topics":["8-3"],"families_per_day":4,"time_limit_ms":1}`)
    for body in bad_plans() {
      expect (body, zoe.class.teacher.put("{student_path(zoe)}/plan", body).status()) == (body, 400)
      expect student_reply(zoe).body == before.body
    }
  })
}

test "where a student's field isn't set, the class's current one applies" {
  with_server(() => {
    room = new_room()
    _ = plan_student(room.zoe, `{"topics":["doubles"],"families_per_day":4,"time_limit_ms":1}`)
    reply = plan_student(room.zoe, `{"topics":["8-3"],"families_per_day":null}`)
    expect reply.body
      == `{"topics":["8-3"],"families_per_day":null,"time_limit_ms":null,`
        + `"in_force":{"families":[[3,5,8]],"families_per_day":null,"time_limit_ms":3000}}`
    expect student_reply(room.zoe).body == reply.body

    _ = plan_class(room.class, `{"topics":["make 0"],"families_per_day":8}`)
    _ = room.class.teacher.patch(room.class.path, `{"time_limit_ms":5000}`)
    _ = room.class.teacher.patch(student_path(room.zoe), `{"name":"Zoë"}`)
    expect student_reply(room.zoe).json_at("in_force")
      == `{"families":[[3,5,8]],"families_per_day":8,"time_limit_ms":5000}`
    expect student_reply(room.max).body
      == `{"topics":null,"families_per_day":null,"time_limit_ms":null,`
        + `"in_force":{"families":[[0,0,0]],"families_per_day":8,"time_limit_ms":5000}}`
  })
}

test "a student's own time limit judges their answers, once" {
  with_server(() => {
    room = new_room()
    _ = plan_class(room.class, `{"topics":["within 10"],"families_per_day":8}`)
    _ = plan_student(room.zoe, `{"topics":["doubles"],"time_limit_ms":6000}`)
    for (desk, families, limit, outcome) in [
      (room.zoe, 11, 6000, "quick"),
      (room.max, 36, 3000, "slow"),
    ] {
      reply = student_reply(desk)
      expect reply.int_at("in_force.families.size") == families
      expect reply.int_at("in_force.families_per_day") == 8
      expect reply.int_at("in_force.time_limit_ms") == limit
      expect desk.tablet.get("/students/{desk.student_id}/next").int_at("time_limit_ms") == limit
      expect post(desk, "a", "3+5", 8, took_ms: 6000).text_at("outcome") == outcome
    }

    expect plan_student(room.zoe, "\{}").body == student_reply(room.max).body
    expect post(room.zoe, "a", "3+5", 8, took_ms: 6000).text_at("outcome") == "quick"
    expect post(room.zoe, "b", "3+5", 8, took_ms: 6000).text_at("outcome") == "slow"
    report = room.class.teacher.get("{student_path(room.zoe)}/progress")
    expect report.json_at("items.0.facts.0.quick_days") == `["2027-03-01"]`
  })
}

test "mastery goes by a student's own limit, whether it's longer or shorter than the class's" {
  with_server(() => {
    room = new_room()
    _ = plan_student(room.zoe, `{"time_limit_ms":6000}`)
    _ = plan_student(room.max, `{"time_limit_ms":1000}`)
    for day in 1..=3 {
      expect post(room.zoe, "{day}", "3+5", 8, 6000).json_at("is_mastered") == "{day == 3}"
      expect post(room.max, "{day}", "3+5", 8, 1001).json_at("is_mastered") == "false"
      move_clock(24h)
    }
  })
}

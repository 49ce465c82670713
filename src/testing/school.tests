// Helpers that call the routes, as the admin, teachers and tablets do. Each person's password is
// their name and then "'s password".
import json
import server/scenarios { Reply, TestClient, anonymous, as_user }
import ./in_memory { fact }

with scenarios

pub fn try_login(name: Str, password: Str) -> Reply {
  anonymous().post("/login", json.object().put("name", name).put("password", password).finish())
}

pub fn logged_in(name: Str) -> TestClient {
  as_user(name).with_login(try_login(name, "{name}'s password"))
}

pub fn try_join(code: Str, password: Str) -> Reply {
  anonymous().post("/join", json.object().put("code", code).put("password", password).finish())
}

// With no `end_tablets`, the request leaves that field out.
pub fn try_change_password(
  caller: TestClient,
  from: Str,
  to: Str,
  end_tablets: Bool? = none,
) -> Reply {
  var body = json.object().put("old_password", from).put("password", to)
  if end_tablets is some(ends) { body = body.put("end_tablets", ends) }
  caller.post("/password", body.finish())
}

pub data TestTeacher { id: Text, client: TestClient }

// Uses the code from an invitation or a reset.
pub fn joined(name: Str, invited: Reply) -> TestClient {
  expect try_join(invited.text_at("code"), "{name}'s password").status() == 204
  logged_in(name)
}

pub fn new_teacher(name: Str) -> TestTeacher {
  invited = logged_in("admin").post("/teachers", json.object().put("name", name).finish())
  TestTeacher { id: invited.text_at("id"), client: joined(name, invited) }
}

// A class and its teacher. `path` is the start of its routes.
pub data TestClass { teacher_name: Text, teacher: TestClient, path: Text }

pub fn new_class(teacher_name: Str) -> TestClass {
  add_class(teacher_name, new_teacher(teacher_name).client)
}

pub fn add_class(teacher_name: Str, teacher: TestClient) -> TestClass {
  added = teacher.post("/classes", json.object().put("name", "{teacher_name}'s class").finish())
  TestClass { teacher_name, teacher, path: "/classes/{added.int_at("id")}" }
}

// The class, for someone else to call.
pub fn taught_by(class: TestClass, name: Str) -> TestClass {
  TestClass { teacher_name: name, teacher: logged_in(name), path: class.path }
}

pub fn try_hand_over(caller: TestClient, class_path: Str, teacher_id: Str) -> Reply {
  caller.put("{class_path}/teacher", json.object().put("teacher_id", teacher_id).finish())
}

// The body that moves a student to this class.
pub fn move_to(class: TestClass) -> Text { "\{\"class_id\":{class.path.trim_prefix("/classes/")}}" }

pub fn new_student(class: TestClass, name: Str) -> Int {
  class.teacher.post("{class.path}/students", json.object().put("name", name).finish()).int_at("id")
}

pub fn names_in(listed: Reply) -> List<Text> {
  List.filled_by(listed.int_at("items.size"), i => listed.text_at("items.{i}.name"))
}

pub fn names(class: TestClass) -> List<Text> {
  names_in(class.teacher.get("{class.path}/students"))
}

pub data TestTablet { id: Text, client: TestClient }

pub fn new_tablet(class: TestClass) -> TestTablet {
  name = "{class.teacher_name}'s tablet"
  body = json.object().put("name", name).put("password", "{class.teacher_name}'s password").finish()
  added = class.teacher.post("{class.path}/tablets", body)
  TestTablet { id: added.text_at("id"), client: as_user(name).with_login(added, token_at: "key") }
}

// A student at a tablet.
pub data Desk { class: TestClass, tablet: TestClient, student_id: Int }

pub fn new_desk(teacher_name: Str) -> Desk { desk_in(new_class(teacher_name)) }

pub fn desk_in(class: TestClass) -> Desk {
  Desk {
    class,
    tablet: new_tablet(class).client,
    student_id: new_student(class, "{class.teacher_name}'s student"),
  }
}

pub fn student_path(desk: Desk) -> Text { "{desk.class.path}/students/{desk.student_id}" }

// Ann's class, whose two students share a tablet.
pub data Room { class: TestClass, max: Desk, zoe: Desk }

pub fn new_room() -> Room {
  class = new_class("ann")
  tablet = new_tablet(class).client
  Room {
    class,
    max: Desk { class, tablet, student_id: new_student(class, "Max") },
    zoe: Desk { class, tablet, student_id: new_student(class, "Zoe") },
  }
}

pub fn plan_class(class: TestClass, body: Str) -> Reply {
  reply = class.teacher.put("{class.path}/plan", body)
  expect reply.status() == 200
  reply
}

pub fn plan_student(desk: Desk, body: Str) -> Reply {
  reply = desk.class.teacher.put("{student_path(desk)}/plan", body)
  expect reply.status() == 200
  reply
}

pub fn student_reply(desk: Desk) -> Reply { desk.class.teacher.get("{student_path(desk)}/plan") }

pub fn post(desk: Desk, id: Str, fact: Str, answer: Int, took_ms: Int = 900) -> Reply {
  body = json.object().put("id", id).put("fact", fact).put("answer", answer).put("took_ms", took_ms)
  desk.tablet.post("/students/{desk.student_id}/answers", body.finish())
}

// Quickly answers all of the family that has this fact. `round` keeps the answers' ids apart.
pub fn recall_family(desk: Desk, round: Str, one_fact: Str) {
  for asked in fact(one_fact).family().facts() {
    expect post(desk, "{round} {asked}", "{asked}", asked.solution()).text_at("outcome") == "quick"
  }
}

pub fn next(desk: Desk) -> Reply { desk.tablet.get("/students/{desk.student_id}/next") }

// The families in the student's drill, as in "[0,0,0] [0,1,1]".
pub fn drilled(desk: Desk) -> Text {
  reply = next(desk)
  List.filled_by(reply.int_at("items.size"), i => reply.json_at("items.{i}.family")).join(" ")
}

// The student's own report.
pub fn fact_by_fact(desk: Desk) -> Text {
  desk.class.teacher.get("{student_path(desk)}/progress").body
}

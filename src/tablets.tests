import error
import json
import sql
import server/scenarios {
  Reply, TestClient, anonymous, as_user, becomes_true, run_command, start, wait,
}
import server/test_db
import ./main { with_old_rows, with_server }
import ./testing/scene { expect_one_winner, race_to_write, run_sql, saved_progress, statuses }
import ./testing/school {
  Desk, TestClass, TestTablet, TestTeacher, add_class, joined, logged_in, new_class, new_student,
  new_tablet, new_teacher, post, taught_by, try_change_password, try_hand_over, try_login,
}

with scenarios

test "a tablet lists only its own class's students" {
  with_server(() => {
    (anns, bos) = (new_class("ann"), new_class("bo"))
    _ = (new_student(anns, "Zoe"), new_student(bos, "Max"))
    expect new_tablet(bos).client.get("/students").json_at("items") == `[{"id":2,"name":"Max"}]`
    expect anonymous().get("/students").status() == 401
  })
}

test "a tablet isn't a teacher, and a teacher isn't a tablet" {
  with_server(() => {
    class = new_class("ann")
    tablet = new_tablet(class).client
    expect tablet.get("{class.path}/students").status() == 401
    expect tablet.post("/classes", `{"name":"2B"}`).status() == 401
    expect class.teacher.get("/students").status() == 401
  })
}

test "making a key takes the teacher's password" {
  with_server(() => {
    class = new_class("ann")
    expect class.teacher.post("{class.path}/tablets", `{"name":"Red","password":"a wrong guess"}`)
        .status()
      == 403
    expect class.teacher.get("{class.path}/tablets").int_at("items.size") == 0
  })
}

test "a key ends when it's revoked, or with its class" {
  with_server(() => {
    (anns, bos) = (new_class("ann"), new_class("bo"))
    (lost, kept) = (new_tablet(anns), new_tablet(anns))
    expect bos.teacher.delete("{bos.path}/tablets/{lost.id}").status() == 404
    expect anns.teacher.delete("{anns.path}/tablets/{lost.id}").status() == 204
    expect lost.client.get("/students").status() == 401
    expect kept.client.get("/students").status() == 200
    expect anns.teacher.get("{anns.path}/tablets").text_at("items.0.id") == kept.id
    expect anns.teacher.delete(anns.path).status() == 204
    expect kept.client.get("/students").status() == 401
  })
}

test "a class has at most 200 tablets, even if several are added at once" {
  set_time_limit(5m)
  with_server(() => {
    class = new_class("ann")
    first = new_tablet(class)
    for _ in 1..199 { _ = new_tablet(class) }
    (path, body) = ("{class.path}/tablets", `{"name":"Red","password":"ann's password"}`)
    expect_one_winner(
      race_to_write("st_key", _ => class.teacher.post(path, body)),
      201,
      "too_many_keys",
    )
    expect class.teacher.get(path).int_at("items.size") == 200

    // The limit is each class's own, and a revoked key frees its place.
    expect class.teacher.post("{add_class("ann", class.teacher).path}/tablets", body).status()
      == 201
    expect class.teacher.delete("{path}/{first.id}").status() == 204
    expect class.teacher.post(path, body).status() == 201
  })
}

test "a key that's made while its class is being deleted doesn't outlast the class" {
  with_server(() => {
    class = new_class("ann")
    replies = race_to_write("st_key", i => {
      wait(300ms * i)
      if i == 1 { return class.teacher.delete(class.path) }
      class.teacher.post("{class.path}/tablets", `{"name":"Red","password":"ann's password"}`)
    })

    expect statuses(replies) == [201, 204, 404]
    expect as_user("Red").with_login(replies[0], token_at: "key").get("/students").status() == 401
  })
}

// Ann teaches the class, which has the student Zoe. She has added its tablets Red and Blue.
data School {
  admin: TestClient,
  ann: TestTeacher,
  bo: TestTeacher,
  class: TestClass,
  zoe: Int,
  red: TestTablet,
  blue: TestTablet,
}

fn new_school() -> School {
  (ann, bo) = (new_teacher("ann"), new_teacher("bo"))
  class = add_class("ann", ann.client)
  (zoe, red, blue) = (new_student(class, "Zoe"), new_tablet(class), new_tablet(class))
  School { admin: logged_in("admin"), ann, bo, class, zoe, red, blue }
}

fn School.hand_to(self, teacher_id: Str) -> Reply { try_hand_over(@admin, @class.path, teacher_id) }

// Posts an answer to 3+5 for Zoe.
fn School.answer(self, tablet: TestTablet, id: Str, given: Int = 8) -> Reply {
  post(Desk { class: @class, tablet: tablet.client, student_id: @zoe }, id, "3+5", given)
}

// 200 for each whose key works, and 401 for each whose key has ended.
fn key_statuses(tablets: [TestTablet]) -> List<Int> {
  tablets.map(tablet => Int(tablet.client.get("/students").status()))
}

fn School.tablet_ids(self) -> List<Text> {
  listed = @admin.get("{@class.path}/tablets")
  List.filled_by(listed.int_at("items.size"), i => listed.text_at("items.{i}.id"))
}

test "a teacher who has left can't reach their old class with a key that they kept" {
  with_server(() => {
    school = new_school()
    (bo, path) = (copy school.bo.client, copy school.class.path)
    expect school.hand_to(school.bo.id).status() == 200
    expect school.admin.delete("/teachers/{school.ann.id}").status() == 204
    expect bo.post("{path}/students", `{"name":"Max"}`).status() == 201

    expect school.red.client.get("/students").status() == 401
    expect school.answer(school.red, "a", 7).status() == 401
    expect bo.get("{path}/progress").int_at("items.1.shaky.size") == 0
  })
}

test "a hand-over ends the outgoing teacher's keys on every route, and keeps their answers" {
  with_server(() => {
    school = new_school()
    progress = "{school.class.path}/students/{school.zoe}/progress"
    expect school.answer(school.red, "a").status() == 200
    before = school.ann.client.get(progress).body

    handed = school.hand_to(school.bo.id)
    expect handed.status() == 200
    expect handed.body
      == json.object()
        .put("id", 1)
        .put("teacher_id", school.bo.id)
        .put("name", "ann's class")
        .put("time_limit_ms", 3000)
        .put("ended_tablets", 2)
        .finish()

    for tablet in [copy school.red, copy school.blue] {
      expect tablet.client.get("/students").status() == 401
      expect tablet.client.get("/students/{school.zoe}/next").status() == 401
      expect school.answer(tablet, "a").status() == 401
      expect school.answer(tablet, "b").status() == 401
    }

    expect school.bo.client.get("{school.class.path}/tablets").int_at("items.size") == 0
    expect school.bo.client.get(progress).body == before
    expect school.answer(new_tablet(taught_by(school.class, "bo")), "b").status() == 200
  })
}

test "a hand-over leaves the admin's keys, and other classes'" {
  with_server(() => {
    school = new_school()
    green = new_tablet(taught_by(school.class, "admin"))
    gold = new_tablet(add_class("ann", school.ann.client))
    expect school.hand_to(school.bo.id).int_at("ended_tablets") == 2
    expect key_statuses([green, gold]) == [200, 200]
    expect school.tablet_ids() == [green.id]
  })
}

test "the admin's keys outlast a hand-over of the admin's own class" {
  with_server(() => {
    (class, bo) = (add_class("admin", logged_in("admin")), new_teacher("bo"))
    green = new_tablet(class)
    handed = try_hand_over(class.teacher, class.path, bo.id)
    expect handed.int_at("ended_tablets") == 0 and key_statuses([green]) == [200]
  })
}

test "a hand-over to the same teacher ends nothing, and nor does one that fails" {
  with_server(() => {
    school = new_school()
    same = school.hand_to(school.ann.id)
    expect same.status() == 200 and same.int_at("ended_tablets") == 0
    expect school.hand_to("nobody").status() == 409
    expect try_hand_over(school.admin, "/classes/99", "nobody").status() == 404
    expect key_statuses([school.red, school.blue]) == [200, 200]
    expect school.hand_to(school.bo.id).int_at("ended_tablets") == 2
  })
}

test "handing a class back doesn't bring its keys back" {
  with_server(() => {
    school = new_school()
    _ = school.hand_to(school.bo.id)
    pink = new_tablet(taught_by(school.class, "bo"))
    expect school.hand_to(school.ann.id).int_at("ended_tablets") == 1
    expect key_statuses([school.red, school.blue, pink]) == [401, 401, 401]
  })
}

test "Postgres refuses a hand-over that leaves a teacher's key, and a key that it can't tie to one" {
  with_server(() => {
    school = new_school()
    expect run_sql(
      "update class set teacher_id = (select id from st_member where name = 'bo')"
    ) fails error.Error { status: 409, .. }
    expect run_sql("""
      insert into st_key (id, sum, holder, maker, kind, scopes, name, made)
      select 'stray', 'stray', holder, maker, kind, scopes, name, made from st_key limit 1
      """) fails error.Error { status: 500, .. }
    expect school.ann.client.get("{school.class.path}/tablets").int_at("items.size") == 2
  })
}

fn School.try_adding_tablet(self) -> Reply {
  @ann.client.post("{@class.path}/tablets", `{"name":"Pink","password":"ann's password"}`)
}

// `end_keys` is a call that ends Ann's keys. Red's first answer is held up as it's saved,
// and its second is let in before that call and arrives after it.
fn School.expect_no_late_answer(self, end_keys: concurrent fn() -> Reply) {
  // After 3 s the library checks the key again itself, and asks for a retry.
  (delay, refusal) = each((2500ms, 401), (10s, 503))
  slow = TestTablet { id: @red.id, client: @red.client.with_slow_body(delay) }
  replies = race_to_write("answer", i => {
    if i == 0 { return @answer(@red, "held up", 7) }
    if i == 1 { return @answer(slow, "on its way", 7) }
    wait(300ms)
    ended = end_keys()
    expect test_db.rows("select id from answer") == [["held up"]]
    ended
  })

  expect replies[0].status() == 200 and replies[1].status() == refusal
  expect @answer(@red, "on its way", 7).status() == 401
  expect replies[2].int_at("ended_tablets") == 2
  expect test_db.rows("select id from answer") == [["held up"]]
}

// Ann adds one tablet just before that call and one just after, while both are held up.
fn School.expect_no_late_tablet(self, refusal: Int, end_keys: concurrent fn() -> Reply) {
  replies = race_to_write("st_key", i => {
    wait(300ms * i)
    if i == 1 { end_keys() } else { @try_adding_tablet() }
  })

  expect replies[1].int_at("ended_tablets") == 3 and replies[2].status() == refusal
  expect as_user("Pink").with_login(replies[0], token_at: "key").get("/students").status() == 401
  expect @tablet_ids().is_empty()
}

test "no answer is saved through a key once the hand-over that ended it has been answered" {
  with_server(() => {
    school = new_school()
    school.expect_no_late_answer(() => school.hand_to(school.bo.id))
  })
}

test "a tablet that's added during a hand-over is refused, or ended with the rest" {
  with_server(() => {
    school = new_school()
    school.expect_no_late_tablet(404, () => school.hand_to(school.bo.id))
  })
}

test "a class and its keys are handed over together, whatever fails" {
  set_time_limit(5m)
  with_server(() => {
    school = new_school()
    handed = simulate(() => school.hand_to(school.bo.id))
    expect becomes_true(2m, () => school.bo.client.get("/classes").end is :status(200))
    is_bos = school.bo.client.get("/classes").int_at("items.size") == 1
    if handed.end is :status(200) { expect is_bos }
    expect key_statuses([school.red, school.blue]) == if is_bos { [401, 401] } else { [200, 200] }
  })
}

fn School.reset_ann(self, body: Str) -> Reply { @admin.post("/teachers/{@ann.id}/reset", body) }

test "the admin can shut out a thief who added a key with a stolen password" {
  with_server(() => {
    school = new_school()
    thiefs = new_tablet(taught_by(school.class, "ann"))
    expect school.reset_ann(`{"end_tablets":true}`).status() == 201
    expect thiefs.client.get("/students").status() == 401
    expect school.answer(thiefs, "a", 7).status() == 401
  })
}

test "an ordinary reset ends no keys" {
  body = each("", "\{}", `{"end_tablets":false}`)
  with_server(() => {
    school = new_school()
    reset = school.reset_ann(body)
    expect reset.status() == 201
    expect reset.body
      == json.object()
        .put("id", school.ann.id)
        .put("name", "ann")
        .put("role", 0)
        .put("disabled", false)
        .put("invited", true)
        .put("guest", false)
        .put("unconfirmed", false)
        .put("ended_tablets", 0)
        .put("code", reset.text_at("code"))
        .finish()
    expect key_statuses([school.red, school.blue]) == [200, 200]
  })
}

test "a reset can end all of the keys that the teacher added, for good, and no others" {
  with_server(() => {
    school = new_school()
    green = new_tablet(taught_by(school.class, "admin"))
    gold = new_tablet(add_class("ann", school.ann.client))
    pink = new_tablet(add_class("bo", school.bo.client))
    reset = school.reset_ann(`{"end_tablets":true}`)
    expect reset.status() == 201 and reset.int_at("ended_tablets") == 3

    tablets = [copy school.red, copy school.blue, gold, copy green, pink]
    expect key_statuses(tablets) == [401, 401, 401, 200, 200]
    _ = joined("ann", reset)
    expect key_statuses(tablets) == [401, 401, 401, 200, 200]
    expect school.tablet_ids() == [green.id]
  })
}

test "a reset with a bad field is refused, and resets nothing" {
  with_server(() => {
    school = new_school()
    for value in [`"yes"`, `"true"`, "1", "null"] {
      refused = school.reset_ann("\{\"end_tablets\":{value}}")
      expect refused.status() == 400 and refused.contains("end_tablets")
    }

    for body in [`{"end_tablet":true}`, "true", "end_tablets=true"] {
      expect school.reset_ann(body).status() == 400
    }

    expect school.ann.client.get("/classes").status() == 200
    expect key_statuses([school.red, school.blue]) == [200, 200]
  })
}

test "no answer is saved through a key once the reset that ended it has been answered" {
  with_server(() => {
    school = new_school()
    school.expect_no_late_answer(() => school.reset_ann(`{"end_tablets":true}`))
  })
}

test "a tablet that's added during a reset is refused, or ended with the rest" {
  with_server(() => {
    school = new_school()
    school.expect_no_late_tablet(401, () => school.reset_ann(`{"end_tablets":true}`))
  })
}

test "a key is counted once when a hand-over, a reset and its revoking meet" {
  first = each(0..3)
  with_server(() => {
    school = new_school()
    replies = race_to_write("st_key", i => {
      wait(300ms * ((i + 3 - first) % 3))
      match i {
        0 => school.hand_to(school.bo.id)
        1 => school.reset_ann(`{"end_tablets":true}`)
        else => school.admin.delete("{school.class.path}/tablets/{school.red.id}")
      }
    })

    counts = [replies[0].int_at("ended_tablets"), replies[1].int_at("ended_tablets")]
    expect counts == [[2, 0], [0, 2], [1, 0]][first]
    expect key_statuses([school.red, school.blue]) == [401, 401]
  })
}

// The new password is the same as the old, so that the other helpers can go on using it.
fn renew_password(client: TestClient, name: Str, end_tablets: Bool) -> Reply {
  try_change_password(client, "{name}'s password", "{name}'s password", end_tablets)
}

test "a change of password can end the keys that the caller added, and no others" {
  with_server(() => {
    class = new_class("ann")
    tablets = [
      new_tablet(class),
      new_tablet(add_class("ann", class.teacher)),
      new_tablet(taught_by(class, "admin")),
    ]
    plain = try_change_password(class.teacher, "ann's password", "the second secret")
    expect plain.int_at("ended_tablets") == 0 and key_statuses(tablets) == [200, 200, 200]

    ann = as_user("ann").with_login(plain)
    for (old_password, password, end_tablets, status) in [
      ("the second secret", "the third secret", "null", 400),
      ("the second secret", "the third secret", `"yes"`, 400),
      ("the second secret", "the third secret", "1", 400),
      ("the second secret", "x", "true", 400),
      ("a wrong guess", "the third secret", "true", 403),
    ] {
      body = "\{\"old_password\":\"{old_password}\",\"password\":\"{password}\",\"end_tablets\":{end_tablets}}"
      expect (body, Int(ann.post("/password", body).status())) == (body, status)
      expect try_login("ann", "the second secret").status() == 200
      expect key_statuses(tablets) == [200, 200, 200]
    }

    changed = try_change_password(ann, "the second secret", "the third secret", end_tablets: true)
    expect changed.status() == 200
    expect changed.body
      == json.object()
        .put("id", plain.text_at("id"))
        .put("name", "ann")
        .put("role", 0)
        .put("disabled", false)
        .put("invited", false)
        .put("guest", false)
        .put("unconfirmed", false)
        .put("ended_tablets", 2)
        .put("token", changed.text_at("token"))
        .finish()
    expect try_login("ann", "the third secret").status() == 200
    expect key_statuses(tablets) == [401, 401, 200]

    expect renew_password(logged_in("admin"), "admin", end_tablets: true).int_at("ended_tablets")
      == 1
    expect key_statuses(tablets) == [401, 401, 401]
  })
}

test "no answer is saved through a key once the change of password that ended it has been answered" {
  with_server(() => {
    school = new_school()
    school.expect_no_late_answer(() => renew_password(school.ann.client, "ann", end_tablets: true))
  })
}

// The thief has a session of their own, and in the admin's case, a class with none of their keys.
test "a tablet that's added during a change of password is refused, or ended with the rest" {
  (name, ended) = each(("ann", 3), ("admin", 1))
  with_server(() => {
    school = new_school()
    (owner, thief) = (logged_in(name), logged_in(name))
    body = json.object().put("name", "Pink").put("password", "{name}'s password").finish()
    replies = race_to_write("st_key", i => {
      wait(300ms * i)
      if i == 1 { return renew_password(owner, name, end_tablets: true) }
      thief.post("{school.class.path}/tablets", body)
    })

    expect replies[1].int_at("ended_tablets") == ended and replies[2].status() == 401
    expect as_user("Pink").with_login(replies[0], token_at: "key").get("/students").status() == 401
    expect logged_in("admin").get("{school.class.path}/tablets").int_at("items.size") == 3 - ended
  })
}

test "a password and its keys change together, whatever fails" {
  set_time_limit(5m)
  with_server(() => {
    school = new_school()
    changed = simulate(() => {
      try_change_password(
        school.ann.client,
        "ann's password",
        "a better password",
        end_tablets: true,
      )
    })

    expect becomes_true(2m, () => school.bo.client.get("/classes").end is :status(200))
    is_changed = try_login("ann", "a better password").status() == 200
    if changed.end is :status(200) { expect is_changed }
    expect key_statuses([school.red, school.blue])
      == if is_changed { [401, 401] } else { [200, 200] }
  })
}

test "an admin's change of password ends their keys to every class, but not another admin's" {
  with_server(() => {
    start(["ADMIN_NAME=head", "ADMIN_PASSWORD=head's password"])
    (anns, own) = (new_class("ann"), add_class("admin", logged_in("admin")))
    tablets = [anns, own].flat_map(class => {
      ["admin", "head"].map(name => new_tablet(taught_by(class, name)))
    })

    expect renew_password(logged_in("admin"), "admin", end_tablets: true).int_at("ended_tablets")
      == 2
    expect key_statuses(tablets) == [401, 200, 401, 200]
  })
}

// Bo has Ann's old class 2B, and Cy has been removed. Ann still has 3C, and an earlier admin has
// 4D. Each key is "tablet_" and then its name.
const old_school: [Sql] = [
  """
    insert into st_member (id, name, login_name, role, stamp)
    values ('head', 'head', 'head', 1, 'x'), ('ann', 'ann', 'ann', 0, 'x'),
      ('bo', 'bo', 'bo', 0, 'x')
    """,
  "insert into class (teacher_id, name) values ('bo', '2B'), ('ann', '3C'), ('head', '4D')",
  """
    insert into st_key (id, sum, holder, maker, kind, scopes, name, made)
    select '181455f4210082d' || row_number() over (), sha256(('tablet_' || name)::bytea),
      'tenant:device:' || class_id, maker, 'device', '', name, now()
    from (values
      ('red', 1, 'ann'), ('blue', 1, 'ann'), ('gray', 1, 'cy'), ('green', 1, 'head'),
      ('pink', 1, 'bo'), ('gold', 2, 'ann'), ('teal', 3, 'head')) old (name, class_id, maker)
    """,
]

fn old_key_statuses(names: [Str]) -> List<Int> {
  names.map(name => {
    Int(
      as_user(name).with_header("authorization", "Bearer tablet_{name}").get("/students").status()
    )
  })
}

test "in older data, a key ends unless it was added by its class's teacher or the admin" {
  with_old_rows(:before_hand_overs_ended_keys, old_school, () => {
    admin = logged_in("admin")
    expect old_key_statuses(["red", "blue", "gray"]) == [401, 401, 401]
    expect old_key_statuses(["green", "pink", "gold", "teal"]) == [200, 200, 200, 200]
    listed = admin.get("/classes/1/tablets")
    expect listed.int_at("items.size") == 2 and listed.contains("green") and listed.contains("pink")

    // Those that are left end as newer keys do.
    expect try_hand_over(admin, "/classes/1", "ann").int_at("ended_tablets") == 1
    expect try_hand_over(admin, "/classes/3", "ann").int_at("ended_tablets") == 0
    expect old_key_statuses(["red", "pink", "green", "gold", "teal"]) == [401, 401, 200, 200, 200]
    expect admin.post("/teachers/ann/reset", `{"end_tablets":true}`).int_at("ended_tablets") == 1
    expect old_key_statuses(["green", "gold", "teal"]) == [200, 401, 200]
  })
}

test "in older data, an admin's change of password ends the keys that they had added" {
  with_old_rows(:before_hand_overs_ended_keys, old_school, () => {
    expect run_command("ADMIN_NAME=head ADMIN_PASSWORD=\"head's password\" reset-admin").exit_code
      == 0
    expect renew_password(logged_in("head"), "head", end_tablets: true).int_at("ended_tablets") == 2
    expect old_key_statuses(["green", "teal", "pink", "gold"]) == [401, 401, 200, 200]
  })
}

test "Postgres refuses an admin's key that isn't recorded as theirs" {
  with_server(() => {
    _ = new_tablet(add_class("admin", logged_in("admin")))
    expect run_sql("""
      insert into st_key (id, sum, holder, maker, kind, scopes, name, made)
      select 'stray', 'stray', holder, maker, kind, scopes, name, made from st_key
      """) fails error.Error { status: 500, .. }
  })
}

type Step =
  | add
  | add_as_admin
  | revoke
  | hand_over
  | hand_to_nobody
  | reset
  | reset_and_end
  | change_password
  | change_and_end
  | remove

type Person = Int where 0 <= it <= 2
type ClassIndex = Int where 0 <= it <= 1

const the_admin = 2

data Added { tablet: TestTablet, class: ClassIndex, adder: Person, is_ended: Bool = false }

// What the rules say of a school with two classes, beside the clients that call the server.
data Model {
  people: List<TestTeacher>,
  desks: List<Desk>,
  teacher_of: List<Person>,
  keys: List<Added> = [],
}

fn name_of(person: Person) -> Str { ["ann", "bo", "admin"][person] }

fn new_model() -> Model {
  admin = logged_in("admin")
  people: List<TestTeacher> = [
    new_teacher("ann"),
    new_teacher("bo"),
    TestTeacher { id: admin.get("/teachers").text_at("items.0.id"), client: admin },
  ]
  var model = Model { people, desks: [], teacher_of: [0, 0] }
  for class in 0..=1 {
    added = add_class("ann", people[0].client)
    model.desks.push(Desk {
      class: added,
      tablet: anonymous(),
      student_id: new_student(added, "Zoe"),
    })

    model.add(class, 0)
  }

  model
}

fn Model.add(edit self, class: ClassIndex, adder: Person) {
  path = copy @desks[class].class.path
  tablet =
    new_tablet(TestClass { teacher_name: name_of(adder), teacher: @people[adder].client, path })
  desk = Desk { ..copy @desks[class], tablet: tablet.client }
  expect post(desk, tablet.id, "3+5", 8).status() == 200
  @keys.push(Added { tablet, class, adder })
}

// Returns how many of them were working.
fn Model.end_keys(edit self, should_end: fn(Added) -> Bool) -> Int {
  count = @keys.count(key => not key.is_ended and should_end(key))
  for edit key in @keys {
    if should_end(key) { key.is_ended = true }
  }

  count
}

fn Model.take_step(edit self, step: Step, class: ClassIndex, person: Person) {
  (admin, path) = (copy @people[the_admin].client, copy @desks[class].class.path)
  (id, outgoing) = (copy @people[person].id, @teacher_of[class])
  match step {
    :add => @add(class, outgoing)
    :add_as_admin => @add(class, the_admin)
    :revoke => {
      lost = copy (@keys.last_where(key => key.class == class and not key.is_ended) else return)
      expect admin.delete("{path}/tablets/{lost.tablet.id}").status() == 204
      _ = @end_keys(key => key.tablet.id == lost.tablet.id)
    }
    :hand_over => {
      handed = try_hand_over(admin, path, id)
      ends_keys = person != outgoing and outgoing != the_admin
      ended = @end_keys(key => ends_keys and key.class == class and key.adder == outgoing)
      expect handed.status() == 200 and handed.int_at("ended_tablets") == ended
      @teacher_of[class] = person
    }
    :hand_to_nobody => expect try_hand_over(admin, path, "nobody").status() == 409
    :reset | :reset_and_end => {
      ends_keys = step is :reset_and_end
      reset =
        admin.post("/teachers/{id}/reset", json.object().put("end_tablets", ends_keys).finish())
      if person == the_admin {
        expect reset.status() == 403
        return
      }

      ended = @end_keys(key => ends_keys and key.adder == person)
      expect reset.int_at("ended_tablets") == ended
      @people[person].client = joined(name_of(person), reset)
    }
    :change_password | :change_and_end => {
      ends_keys = step is :change_and_end
      changed = renew_password(@people[person].client, name_of(person), ends_keys)
      ended = @end_keys(key => ends_keys and key.adder == person)
      expect changed.int_at("ended_tablets") == ended
      @people[person].client = as_user(name_of(person)).with_login(changed)
    }
    :remove => if person != the_admin {
      has_class = @teacher_of.has(person)
      expect admin.delete("/teachers/{id}").status() == if has_class { 409 } else { 204 }
      if not has_class { @people[person] = new_teacher(name_of(person)) }
    }
  }
}

fn Model.expect_keys(self) {
  for key in @keys {
    status = key.tablet.client.get("/students").status()

    // The harm, said without the rules for which keys end.
    if status == 200 {
      expect key.adder == @teacher_of[key.class] or key.adder == the_admin
    }

    expect status == if key.is_ended { 401 } else { 200 }
  }

  for class, desk in @desks {
    listed = @people[the_admin].client.get("{desk.class.path}/tablets")
    working = @keys.filter(key => key.class == class and not key.is_ended)
    expect listed.int_at("items.size") == working.size
    expect working.all(key => listed.contains(key.tablet.id))
  }
}

test "just the keys that should work do, whatever happens to the classes and their teachers" (
  steps: [(Step, ClassIndex, Person); 10],
) {
  set_time_limit(10m)
  with_server(() => {
    var model = new_model()
    for (step, class, person) in steps {
      before = saved_progress()
      model.take_step(step, class, person)
      model.expect_keys()
      if step is not :add | :add_as_admin { expect saved_progress() == before }
    }
  })
}

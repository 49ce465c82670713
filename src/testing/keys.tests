// Helpers for the tests of which keys end, and when.
import server/scenarios { Reply, TestClient, as_user, wait }
import server/test_db
import ./scene { race_to_write }
import ./school {
  Desk, TestClass, TestTablet, TestTeacher, add_class, logged_in, new_student, new_tablet,
  new_teacher, post, try_change_password, try_hand_over,
}

with scenarios

// Ann teaches the class, which has the student Zoe. She has added its tablets Red and Blue.
pub data School {
  admin: TestClient,
  ann: TestTeacher,
  bo: TestTeacher,
  class: TestClass,
  zoe: Int,
  red: TestTablet,
  blue: TestTablet,
}

pub fn new_school() -> School {
  (ann, bo) = (new_teacher("ann"), new_teacher("bo"))
  class = add_class("ann", ann.client)
  (zoe, red, blue) = (new_student(class, "Zoe"), new_tablet(class), new_tablet(class))
  School { admin: logged_in("admin"), ann, bo, class, zoe, red, blue }
}

pub fn School.hand_to(self, teacher_id: Str) -> Reply {
  try_hand_over(@admin, @class.path, teacher_id)
}

pub fn School.reset_ann(self, body: Str) -> Reply { @admin.post("/teachers/{@ann.id}/reset", body) }

// The new password is the same as the old, so that the other helpers can go on using it.
pub fn renew_password(client: TestClient, name: Str, end_tablets: Bool) -> Reply {
  try_change_password(client, "{name}'s password", "{name}'s password", end_tablets)
}

// Posts an answer to 3+5 for Zoe.
pub fn School.answer(self, tablet: TestTablet, id: Str, given: Int = 8) -> Reply {
  post(Desk { class: @class, tablet: tablet.client, student_id: @zoe }, id, "3+5", given)
}

// 200 for each whose key works, and 401 for each whose key has ended.
pub fn key_statuses(tablets: [TestTablet]) -> List<Int> {
  tablets.map(tablet => Int(tablet.client.get("/students").status()))
}

pub fn School.tablet_ids(self) -> List<Text> {
  listed = @admin.get("{@class.path}/tablets")
  List.filled_by(listed.int_at("items.size"), i => listed.text_at("items.{i}.id"))
}

fn School.try_adding_tablet(self) -> Reply {
  @ann.client.post("{@class.path}/tablets", `{"name":"Pink","password":"ann's password"}`)
}

// `end_keys` is a call that ends Ann's keys. Red's first answer is held up as it's saved,
// and its second is let in before that call and arrives after it.
pub fn School.expect_no_late_answer(self, end_keys: concurrent fn() -> Reply) {
  // After 3 s the library checks the key again itself, and asks for a retry.
  (delay, refusal) = each((2500ms, 401), (10s, 503))
  slow = TestTablet { id: @red.id, client: @red.client.with_slow_body(delay) }
  replies = race_to_write("answer", i => {
    if i == 0 { return @answer(@red, "held up", 7) }
    if i == 1 { return @answer(slow, "on its way", 7) }
    wait(300ms)
    ended = end_keys()
    expect test_db.rows("select id from answer") == [["held up"]]
    ended
  })

  expect replies[0].status() == 200 and replies[1].status() == refusal
  expect @answer(@red, "on its way", 7).status() == 401
  expect replies[2].int_at("ended_tablets") == 2
  expect test_db.rows("select id from answer") == [["held up"]]
}

// Ann adds one tablet just before that call and one just after, while both are held up.
pub fn School.expect_no_late_tablet(self, refusal: Int, end_keys: concurrent fn() -> Reply) {
  replies = race_to_write("st_key", i => {
    wait(300ms * i)
    if i == 1 { end_keys() } else { @try_adding_tablet() }
  })

  expect replies[1].int_at("ended_tablets") == 3 and replies[2].status() == refusal
  expect as_user("Pink").with_login(replies[0], token_at: "key").get("/students").status() == 401
  expect @tablet_ids().is_empty()
}

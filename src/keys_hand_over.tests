// Which keys end when a class is handed over.
import json
import server/scenarios { becomes_true }
import ./main { with_server }
import ./testing/keys { key_statuses, new_school }
import ./testing/school { add_class, logged_in, new_tablet, new_teacher, taught_by, try_hand_over }

with scenarios

test "a teacher who has left can't reach their old class with a key that they kept" {
  with_server(() => {
    school = new_school()
    (bo, path) = (copy school.bo.client, copy school.class.path)
    expect school.hand_to(school.bo.id).status() == 200
    expect school.admin.delete("/teachers/{school.ann.id}").status() == 204
    expect bo.post("{path}/students", `{"name":"Max"}`).status() == 201

    expect school.red.client.get("/students").status() == 401
    expect school.answer(school.red, "a", 7).status() == 401
    expect bo.get("{path}/progress").int_at("items.1.shaky.size") == 0
  })
}

test "a hand-over ends the outgoing teacher's keys on every route, and keeps their answers" {
  with_server(() => {
    school = new_school()
    progress = "{school.class.path}/students/{school.zoe}/progress"
    expect school.answer(school.red, "a").status() == 200
    before = school.ann.client.get(progress).body

    handed = school.hand_to(school.bo.id)
    expect handed.status() == 200
    expect handed.body
      == json.object()
        .put("id", 1)
        .put("teacher_id", school.bo.id)
        .put("name", "ann's class")
        .put("time_limit_ms", 3000)
        .put("ended_tablets", 2)
        .finish()

    for tablet in [copy school.red, copy school.blue] {
      expect tablet.client.get("/students").status() == 401
      expect tablet.client.get("/students/{school.zoe}/next").status() == 401
      expect school.answer(tablet, "a").status() == 401
      expect school.answer(tablet, "b").status() == 401
    }

    expect school.bo.client.get("{school.class.path}/tablets").int_at("items.size") == 0
    expect school.bo.client.get(progress).body == before
    expect school.answer(new_tablet(taught_by(school.class, "bo")), "b").status() == 200
  })
}

test "a hand-over leaves the admin's keys, and other classes'" {
  with_server(() => {
    school = new_school()
    green = new_tablet(taught_by(school.class, "admin"))
    gold = new_tablet(add_class("ann", school.ann.client))
    expect school.hand_to(school.bo.id).int_at("ended_tablets") == 2
    expect key_statuses([green, gold]) == [200, 200]
    expect school.tablet_ids() == [green.id]
  })
}

test "the admin's keys outlast a hand-over of the admin's own class" {
  with_server(() => {
    (class, bo) = (add_class("admin", logged_in("admin")), new_teacher("bo"))
    green = new_tablet(class)
    handed = try_hand_over(class.teacher, class.path, bo.id)
    expect handed.int_at("ended_tablets") == 0 and key_statuses([green]) == [200]
  })
}

test "a hand-over to the same teacher ends nothing, and nor does one that fails" {
  with_server(() => {
    school = new_school()
    same = school.hand_to(school.ann.id)
    expect same.status() == 200 and same.int_at("ended_tablets") == 0
    expect school.hand_to("nobody").status() == 409
    expect try_hand_over(school.admin, "/classes/99", "nobody").status() == 404
    expect key_statuses([school.red, school.blue]) == [200, 200]
    expect school.hand_to(school.bo.id).int_at("ended_tablets") == 2
  })
}

test "handing a class back doesn't bring its keys back" {
  with_server(() => {
    school = new_school()
    _ = school.hand_to(school.bo.id)
    pink = new_tablet(taught_by(school.class, "bo"))
    expect school.hand_to(school.ann.id).int_at("ended_tablets") == 1
    expect key_statuses([school.red, school.blue, pink]) == [401, 401, 401]
  })
}

test "no answer is saved through a key once the hand-over that ended it has been answered" {
  with_server(() => {
    school = new_school()
    school.expect_no_late_answer(() => school.hand_to(school.bo.id))
  })
}

test "a tablet that's added during a hand-over is refused, or ended with the rest" {
  with_server(() => {
    school = new_school()
    school.expect_no_late_tablet(404, () => school.hand_to(school.bo.id))
  })
}

test "a class and its keys are handed over together, whatever fails" {
  set_time_limit(5m)
  with_server(() => {
    school = new_school()
    handed = simulate(() => school.hand_to(school.bo.id))
    expect becomes_true(2m, () => school.bo.client.get("/classes").end is :status(200))
    is_bos = school.bo.client.get("/classes").int_at("items.size") == 1
    if handed.end is :status(200) { expect is_bos }
    expect key_statuses([school.red, school.blue]) == if is_bos { [401, 401] } else { [200, 200] }
  })
}

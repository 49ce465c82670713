// Which keys end when the admin resets a teacher.
import json
import server/scenarios { wait }
import ./main { with_server }
import ./testing/keys { key_statuses, new_school }
import ./testing/scene { race_to_write }
import ./testing/school {
  add_class, desk_in, joined, logged_in, new_tablet, new_teacher, post, taught_by, try_hand_over,
}

with scenarios

test "the admin can shut out a thief who added a key with a stolen password" {
  with_server(() => {
    school = new_school()
    thiefs = new_tablet(taught_by(school.class, "ann"))
    expect school.reset_ann(`{"end_tablets":true}`).status() == 201
    expect thiefs.client.get("/students").status() == 401
    expect school.answer(thiefs, "a", 7).status() == 401
  })
}

test "an ordinary reset ends no keys" {
  body = each("", "\{}", `{"end_tablets":false}`)
  with_server(() => {
    school = new_school()
    reset = school.reset_ann(body)
    expect reset.status() == 201
    expect reset.body
      == json.object()
        .put("id", school.ann.id)
        .put("name", "ann")
        .put("role", 0)
        .put("disabled", false)
        .put("invited", true)
        .put("guest", false)
        .put("unconfirmed", false)
        .put("ended_tablets", 0)
        .put("code", reset.text_at("code"))
        .finish()
    expect key_statuses([school.red, school.blue]) == [200, 200]
  })
}

test "a reset can end all of the keys that the teacher added, for good, and no others" {
  with_server(() => {
    school = new_school()
    green = new_tablet(taught_by(school.class, "admin"))
    gold = new_tablet(add_class("ann", school.ann.client))
    pink = new_tablet(add_class("bo", school.bo.client))
    reset = school.reset_ann(`{"end_tablets":true}`)
    expect reset.status() == 201 and reset.int_at("ended_tablets") == 3

    tablets = [copy school.red, copy school.blue, gold, copy green, pink]
    expect key_statuses(tablets) == [401, 401, 401, 200, 200]
    _ = joined("ann", reset)
    expect key_statuses(tablets) == [401, 401, 401, 200, 200]
    expect school.tablet_ids() == [green.id]
  })
}

test "a reset with a bad field is refused, and resets nothing" {
  with_server(() => {
    school = new_school()
    for value in [`"yes"`, `"true"`, "1", "null"] {
      refused = school.reset_ann("\{\"end_tablets\":{value}}")
      expect refused.status() == 400 and refused.contains("end_tablets")
    }

    for body in [`{"end_tablet":true}`, "true", "end_tablets=true"] {
      expect school.reset_ann(body).status() == 400
    }

    expect school.ann.client.get("/classes").status() == 200
    expect key_statuses([school.red, school.blue]) == [200, 200]
  })
}

test "no answer is saved through a key once the reset that ended it has been answered" {
  with_server(() => {
    school = new_school()
    school.expect_no_late_answer(() => school.reset_ann(`{"end_tablets":true}`))
  })
}

test "a tablet that's added during a reset is refused, or ended with the rest" {
  with_server(() => {
    school = new_school()
    school.expect_no_late_tablet(401, () => school.reset_ann(`{"end_tablets":true}`))
  })
}

test "a key is counted once when a hand-over, a reset and its revoking meet" {
  first = each(0..3)
  with_server(() => {
    school = new_school()
    replies = race_to_write("st_key", i => {
      wait(300ms * ((i + 3 - first) % 3))
      match i {
        0 => school.hand_to(school.bo.id)
        1 => school.reset_ann(`{"end_tablets":true}`)
        else => school.admin.delete("{school.class.path}/tablets/{school.red.id}")
      }
    })

    counts = [replies[0].int_at("ended_tablets"), replies[1].int_at("ended_tablets")]
    expect counts == [[2, 0], [0, 2], [1, 0]][first]
    expect key_statuses([school.red, school.blue]) == [401, 401]
  })
}

test "a key outlasts an ordinary reset of the teacher who added it, but not their leaving" {
  with_server(() => {
    (admin, ann, bo) = (logged_in("admin"), new_teacher("ann"), new_teacher("bo"))
    desk = desk_in(add_class("ann", ann.client))
    expect admin.post("/teachers/{ann.id}/reset", "").status() == 201
    expect post(desk, "a", "3+5", 8).status() == 200
    expect try_hand_over(logged_in("admin"), desk.class.path, bo.id).status() == 200
    expect admin.delete("/teachers/{ann.id}").status() == 204
    expect post(desk, "b", "3+5", 8).status() == 401
  })
}

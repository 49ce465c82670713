// Which keys end when a teacher or an admin changes their password.
import json
import server/scenarios { as_user, becomes_true, start, wait }
import ./main { with_server }
import ./testing/keys { key_statuses, new_school, renew_password }
import ./testing/scene { race_to_write }
import ./testing/school {
  add_class, logged_in, new_class, new_tablet, taught_by, try_change_password, try_login,
}

with scenarios

test "a change of password can end the keys that the caller added, and no others" {
  with_server(() => {
    class = new_class("ann")
    tablets = [
      new_tablet(class),
      new_tablet(add_class("ann", class.teacher)),
      new_tablet(taught_by(class, "admin")),
    ]
    plain = try_change_password(class.teacher, "ann's password", "the second secret")
    expect plain.int_at("ended_tablets") == 0 and key_statuses(tablets) == [200, 200, 200]

    ann = as_user("ann").with_login(plain)
    for (old_password, password, end_tablets, status) in [
      ("the second secret", "the third secret", "null", 400),
      ("the second secret", "the third secret", `"yes"`, 400),
      ("the second secret", "the third secret", "1", 400),
      ("the second secret", "x", "true", 400),
      ("a wrong guess", "the third secret", "true", 403),
    ] {
      body = "\{\"old_password\":\"{old_password}\",\"password\":\"{password}\",\"end_tablets\":{end_tablets}}"
      expect (body, Int(ann.post("/password", body).status())) == (body, status)
      expect try_login("ann", "the second secret").status() == 200
      expect key_statuses(tablets) == [200, 200, 200]
    }

    changed = try_change_password(ann, "the second secret", "the third secret", end_tablets: true)
    expect changed.status() == 200
    expect changed.body
      == json.object()
        .put("id", plain.text_at("id"))
        .put("name", "ann")
        .put("role", 0)
        .put("disabled", false)
        .put("invited", false)
        .put("guest", false)
        .put("unconfirmed", false)
        .put("ended_tablets", 2)
        .put("token", changed.text_at("token"))
        .finish()
    expect try_login("ann", "the third secret").status() == 200
    expect key_statuses(tablets) == [401, 401, 200]

    expect renew_password(logged_in("admin"), "admin", end_tablets: true).int_at("ended_tablets")
      == 1
    expect key_statuses(tablets) == [401, 401, 401]
  })
}

test "no answer is saved through a key once the change of password that ended it has been answered" {
  with_server(() => {
    school = new_school()
    school.expect_no_late_answer(() => renew_password(school.ann.client, "ann", end_tablets: true))
  })
}

// The thief has a session of their own, and in the admin's case, a class with none of their keys.
test "a tablet that's added during a change of password is refused, or ended with the rest" {
  (name, ended) = each(("ann", 3), ("admin", 1))
  with_server(() => {
    school = new_school()
    (owner, thief) = (logged_in(name), logged_in(name))
    body = json.object().put("name", "Pink").put("password", "{name}'s password").finish()
    replies = race_to_write("st_key", i => {
      wait(300ms * i)
      if i == 1 { return renew_password(owner, name, end_tablets: true) }
      thief.post("{school.class.path}/tablets", body)
    })

    expect replies[1].int_at("ended_tablets") == ended and replies[2].status() == 401
    expect as_user("Pink").with_login(replies[0], token_at: "key").get("/students").status() == 401
    expect logged_in("admin").get("{school.class.path}/tablets").int_at("items.size") == 3 - ended
  })
}

test "a password and its keys change together, whatever fails" {
  set_time_limit(5m)
  with_server(() => {
    school = new_school()
    changed = simulate(() => {
      try_change_password(
        school.ann.client,
        "ann's password",
        "a better password",
        end_tablets: true,
      )
    })

    expect becomes_true(2m, () => school.bo.client.get("/classes").end is :status(200))
    is_changed = try_login("ann", "a better password").status() == 200
    if changed.end is :status(200) { expect is_changed }
    expect key_statuses([school.red, school.blue])
      == if is_changed { [401, 401] } else { [200, 200] }
  })
}

test "an admin's change of password ends their keys to every class, but not another admin's" {
  with_server(() => {
    start(["ADMIN_NAME=head", "ADMIN_PASSWORD=head's password"])
    (anns, own) = (new_class("ann"), add_class("admin", logged_in("admin")))
    tablets = [anns, own].flat_map(class => {
      ["admin", "head"].map(name => new_tablet(taught_by(class, name)))
    })

    expect renew_password(logged_in("admin"), "admin", end_tablets: true).int_at("ended_tablets")
      == 2
    expect key_statuses(tablets) == [401, 200, 401, 200]
  })
}

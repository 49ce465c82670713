import error
import sql
import server/scenarios { anonymous, as_user, run_command, wait }
import ./main { with_old_rows, with_server }
import ./testing/keys { new_school, renew_password }
import ./testing/scene { expect_one_winner, race_to_write, run_sql, statuses }
import ./testing/school { add_class, logged_in, new_class, new_student, new_tablet, try_hand_over }

with scenarios

test "a tablet lists only its own class's students" {
  with_server(() => {
    (anns, bos) = (new_class("ann"), new_class("bo"))
    _ = (new_student(anns, "Zoe"), new_student(bos, "Max"))
    expect new_tablet(bos).client.get("/students").json_at("items") == `[{"id":2,"name":"Max"}]`
    expect anonymous().get("/students").status() == 401
  })
}

test "a tablet isn't a teacher, and a teacher isn't a tablet" {
  with_server(() => {
    class = new_class("ann")
    tablet = new_tablet(class).client
    expect tablet.get("{class.path}/students").status() == 401
    expect tablet.post("/classes", `{"name":"2B"}`).status() == 401
    expect class.teacher.get("/students").status() == 401
  })
}

test "making a key takes the teacher's password" {
  with_server(() => {
    class = new_class("ann")
    expect class.teacher.post("{class.path}/tablets", `{"name":"Red","password":"a wrong guess"}`)
        .status()
      == 403
    expect class.teacher.get("{class.path}/tablets").int_at("items.size") == 0
  })
}

test "a key ends when it's revoked, or with its class" {
  with_server(() => {
    (anns, bos) = (new_class("ann"), new_class("bo"))
    (lost, kept) = (new_tablet(anns), new_tablet(anns))
    expect bos.teacher.delete("{bos.path}/tablets/{lost.id}").status() == 404
    expect anns.teacher.delete("{anns.path}/tablets/{lost.id}").status() == 204
    expect lost.client.get("/students").status() == 401
    expect kept.client.get("/students").status() == 200
    expect anns.teacher.get("{anns.path}/tablets").text_at("items.0.id") == kept.id
    expect anns.teacher.delete(anns.path).status() == 204
    expect kept.client.get("/students").status() == 401
  })
}

test "a class has at most 200 tablets, even if several are added at once" {
  set_time_limit(5m)
  with_server(() => {
    class = new_class("ann")
    first = new_tablet(class)
    for _ in 1..199 { _ = new_tablet(class) }
    (path, body) = ("{class.path}/tablets", `{"name":"Red","password":"ann's password"}`)
    expect_one_winner(
      race_to_write("st_key", _ => class.teacher.post(path, body)),
      201,
      "too_many_keys",
    )
    expect class.teacher.get(path).int_at("items.size") == 200

    // The limit is each class's own, and a revoked key frees its place.
    expect class.teacher.post("{add_class("ann", class.teacher).path}/tablets", body).status()
      == 201
    expect class.teacher.delete("{path}/{first.id}").status() == 204
    expect class.teacher.post(path, body).status() == 201
  })
}

test "a key that's made while its class is being deleted doesn't outlast the class" {
  with_server(() => {
    class = new_class("ann")
    replies = race_to_write("st_key", i => {
      wait(300ms * i)
      if i == 1 { return class.teacher.delete(class.path) }
      class.teacher.post("{class.path}/tablets", `{"name":"Red","password":"ann's password"}`)
    })

    expect statuses(replies) == [201, 204, 404]
    expect as_user("Red").with_login(replies[0], token_at: "key").get("/students").status() == 401
  })
}

// Bo has Ann's old class 2B, and Cy has been removed. Ann still has 3C, and an earlier admin has
// 4D. Each key is "tablet_" and then its name.
const old_school: [Sql] = [
  """
    insert into st_member (id, name, login_name, role, stamp)
    values ('head', 'head', 'head', 1, 'x'), ('ann', 'ann', 'ann', 0, 'x'),
      ('bo', 'bo', 'bo', 0, 'x')
    """,
  "insert into class (teacher_id, name) values ('bo', '2B'), ('ann', '3C'), ('head', '4D')",
  """
    insert into st_key (id, sum, holder, maker, kind, scopes, name, made)
    select '181455f4210082d' || row_number() over (), sha256(('tablet_' || name)::bytea),
      'tenant:device:' || class_id, maker, 'device', '', name, now()
    from (values
      ('red', 1, 'ann'), ('blue', 1, 'ann'), ('gray', 1, 'cy'), ('green', 1, 'head'),
      ('pink', 1, 'bo'), ('gold', 2, 'ann'), ('teal', 3, 'head')) old (name, class_id, maker)
    """,
]

fn old_key_statuses(names: [Str]) -> List<Int> {
  names.map(name => {
    Int(
      as_user(name).with_header("authorization", "Bearer tablet_{name}").get("/students").status()
    )
  })
}

test "in older data, a key ends unless it was added by its class's teacher or the admin" {
  with_old_rows(:before_hand_overs_ended_keys, old_school, () => {
    admin = logged_in("admin")
    expect old_key_statuses(["red", "blue", "gray"]) == [401, 401, 401]
    expect old_key_statuses(["green", "pink", "gold", "teal"]) == [200, 200, 200, 200]
    listed = admin.get("/classes/1/tablets")
    expect listed.int_at("items.size") == 2 and listed.contains("green") and listed.contains("pink")

    // Those that are left end as newer keys do.
    expect try_hand_over(admin, "/classes/1", "ann").int_at("ended_tablets") == 1
    expect try_hand_over(admin, "/classes/3", "ann").int_at("ended_tablets") == 0
    expect old_key_statuses(["red", "pink", "green", "gold", "teal"]) == [401, 401, 200, 200, 200]
    expect admin.post("/teachers/ann/reset", `{"end_tablets":true}`).int_at("ended_tablets") == 1
    expect old_key_statuses(["green", "gold", "teal"]) == [200, 401, 200]
  })
}

test "in older data, an admin's change of password ends the keys that they had added" {
  with_old_rows(:before_hand_overs_ended_keys, old_school, () => {
    expect run_command("ADMIN_NAME=head ADMIN_PASSWORD=\"head's password\" reset-admin").exit_code
      == 0
    expect renew_password(logged_in("head"), "head", end_tablets: true).int_at("ended_tablets") == 2
    expect old_key_statuses(["green", "teal", "pink", "gold"]) == [401, 401, 200, 200]
  })
}

test "Postgres refuses a hand-over that leaves a teacher's key, and a key that it can't tie to one" {
  with_server(() => {
    school = new_school()
    expect run_sql(
      "update class set teacher_id = (select id from st_member where name = 'bo')"
    ) fails error.Error { status: 409, .. }
    expect run_sql("""
      insert into st_key (id, sum, holder, maker, kind, scopes, name, made)
      select 'stray', 'stray', holder, maker, kind, scopes, name, made from st_key limit 1
      """) fails error.Error { status: 500, .. }
    expect school.ann.client.get("{school.class.path}/tablets").int_at("items.size") == 2
  })
}

test "Postgres refuses an admin's key that isn't recorded as theirs" {
  with_server(() => {
    _ = new_tablet(add_class("admin", logged_in("admin")))
    expect run_sql("""
      insert into st_key (id, sum, holder, maker, kind, scopes, name, made)
      select 'stray', 'stray', holder, maker, kind, scopes, name, made from st_key
      """) fails error.Error { status: 500, .. }
  })
}

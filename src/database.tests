// What the migrations do to an older build's rows, and what the tables refuse.
import error
import sql
import server/scenarios { as_user, run_command }
import ./main { with_old_rows, with_server }
import ./testing/keys { new_school, renew_password }
import ./testing/scene { run_sql }
import ./testing/school {
  Desk, TestClass, add_class, drilled, logged_in, new_desk, new_tablet, plan_class, student_reply,
  try_hand_over,
}

with scenarios

// Bo has Ann's old class 2B, and Cy has been removed. Ann still has 3C, and an earlier admin has
// 4D. Each key is "tablet_" and then its name.
const old_school: [Sql] = [
  """
    insert into st_member (id, name, login_name, role, stamp)
    values ('head', 'head', 'head', 1, 'x'), ('ann', 'ann', 'ann', 0, 'x'),
      ('bo', 'bo', 'bo', 0, 'x')
    """,
  "insert into class (teacher_id, name) values ('bo', '2B'), ('ann', '3C'), ('head', '4D')",
  """
    insert into st_key (id, sum, holder, maker, kind, scopes, name, made)
    select '181455f4210082d' || row_number() over (), sha256(('tablet_' || name)::bytea),
      'tenant:device:' || class_id, maker, 'device', '', name, now()
    from (values
      ('red', 1, 'ann'), ('blue', 1, 'ann'), ('gray', 1, 'cy'), ('green', 1, 'head'),
      ('pink', 1, 'bo'), ('gold', 2, 'ann'), ('teal', 3, 'head')) old (name, class_id, maker)
    """,
]

fn old_key_statuses(names: [Str]) -> List<Int> {
  names.map(name => {
    Int(
      as_user(name).with_header("authorization", "Bearer tablet_{name}").get("/students").status()
    )
  })
}

test "in older data, a key ends unless it was added by its class's teacher or the admin" {
  with_old_rows(:before_hand_overs_ended_keys, old_school, () => {
    admin = logged_in("admin")
    expect old_key_statuses(["red", "blue", "gray"]) == [401, 401, 401]
    expect old_key_statuses(["green", "pink", "gold", "teal"]) == [200, 200, 200, 200]
    listed = admin.get("/classes/1/tablets")
    expect listed.int_at("items.size") == 2 and listed.contains("green") and listed.contains("pink")

    // Those that are left end as newer keys do.
    expect try_hand_over(admin, "/classes/1", "ann").int_at("ended_tablets") == 1
    expect try_hand_over(admin, "/classes/3", "ann").int_at("ended_tablets") == 0
    expect old_key_statuses(["red", "pink", "green", "gold", "teal"]) == [401, 401, 200, 200, 200]
    expect admin.post("/teachers/ann/reset", `{"end_tablets":true}`).int_at("ended_tablets") == 1
    expect old_key_statuses(["green", "gold", "teal"]) == [200, 401, 200]
  })
}

test "in older data, an admin's change of password ends the keys that they had added" {
  with_old_rows(:before_hand_overs_ended_keys, old_school, () => {
    expect run_command("ADMIN_NAME=head ADMIN_PASSWORD=\"head's password\" reset-admin").exit_code
      == 0
    expect renew_password(logged_in("head"), "head", end_tablets: true).int_at("ended_tablets") == 2
    expect old_key_statuses(["green", "teal", "pink", "gold"]) == [401, 401, 200, 200]
  })
}

const school_before_plans: [Sql] = [
  "insert into st_member (id, name, login_name, role, stamp) values ('ann', 'ann', 'ann', 0, 'x')",
  "insert into class (teacher_id, name, time_limit_ms) values ('ann', '2B', 4000)",
  "insert into student (class_id, name) values (1, 'Zoe')",
  "insert into answer values (1, 'a', '4+4', 9, 900, 4000, '2027-03-01')",
  """
    insert into card values (1, '4+4', '2027-03-01', 0, '2027-03-01', '\{}'),
      (1, '8-4', '2027-03-01', 0, null, '\{}')
    """,
]

test "older data has no plans, and its answers from today use places" {
  with_old_rows(:before_plans, school_before_plans, () => {
    class = TestClass { teacher_name: "admin", teacher: logged_in("admin"), path: "/classes/1" }
    zoe = Desk { class, tablet: new_tablet(class).client, student_id: 1 }
    expect student_reply(zoe).int_at("in_force.time_limit_ms") == 4000
    expect drilled(zoe) == "[4,4,8] [0,0,0] [0,1,1] [0,2,2] [1,1,2]"
    _ = plan_class(class, `{"families_per_day":2}`)
    expect drilled(zoe) == "[4,4,8] [0,0,0]"
  })
}

test "Postgres refuses a hand-over that leaves a teacher's key, and a key that it can't tie to one" {
  with_server(() => {
    school = new_school()
    expect run_sql(
      "update class set teacher_id = (select id from st_member where name = 'bo')"
    ) fails error.Error { status: 409, .. }
    expect run_sql("""
      insert into st_key (id, sum, holder, maker, kind, scopes, name, made)
      select 'stray', 'stray', holder, maker, kind, scopes, name, made from st_key limit 1
      """) fails error.Error { status: 500, .. }
    expect school.ann.client.get("{school.class.path}/tablets").int_at("items.size") == 2
  })
}

test "Postgres refuses an admin's key that isn't recorded as theirs" {
  with_server(() => {
    _ = new_tablet(add_class("admin", logged_in("admin")))
    expect run_sql("""
      insert into st_key (id, sum, holder, maker, kind, scopes, name, made)
      select 'stray', 'stray', holder, maker, kind, scopes, name, made from st_key
      """) fails error.Error { status: 500, .. }
  })
}

test "Postgres refuses to put a deleted student back in a class" {
  with_server(() => {
    _ = new_desk("ann")
    run_sql("update student set class_id = null")
    expect run_sql("update student set class_id = 1") fails error.Error { status: 500, .. }
  })
}

import error
import json
import sql
import server/scenarios { anonymous, as_user, becomes_true, run_command, start, wait }
import ./main { with_old_rows, with_server }
import ./testing/keys { key_statuses, new_school, renew_password }
import ./testing/scene { expect_one_winner, race_to_write, run_sql, saved_progress, statuses }
import ./testing/school {
  Desk, TestClass, TestTablet, TestTeacher, add_class, joined, logged_in, new_class, new_student,
  new_tablet, new_teacher, post, taught_by, try_change_password, try_hand_over, try_login,
}

with scenarios

test "a tablet lists only its own class's students" {
  with_server(() => {
    (anns, bos) = (new_class("ann"), new_class("bo"))
    _ = (new_student(anns, "Zoe"), new_student(bos, "Max"))
    expect new_tablet(bos).client.get("/students").json_at("items") == `[{"id":2,"name":"Max"}]`
    expect anonymous().get("/students").status() == 401
  })
}

test "a tablet isn't a teacher, and a teacher isn't a tablet" {
  with_server(() => {
    class = new_class("ann")
    tablet = new_tablet(class).client
    expect tablet.get("{class.path}/students").status() == 401
    expect tablet.post("/classes", `{"name":"2B"}`).status() == 401
    expect class.teacher.get("/students").status() == 401
  })
}

test "making a key takes the teacher's password" {
  with_server(() => {
    class = new_class("ann")
    expect class.teacher.post("{class.path}/tablets", `{"name":"Red","password":"a wrong guess"}`)
        .status()
      == 403
    expect class.teacher.get("{class.path}/tablets").int_at("items.size") == 0
  })
}

test "a key ends when it's revoked, or with its class" {
  with_server(() => {
    (anns, bos) = (new_class("ann"), new_class("bo"))
    (lost, kept) = (new_tablet(anns), new_tablet(anns))
    expect bos.teacher.delete("{bos.path}/tablets/{lost.id}").status() == 404
    expect anns.teacher.delete("{anns.path}/tablets/{lost.id}").status() == 204
    expect lost.client.get("/students").status() == 401
    expect kept.client.get("/students").status() == 200
    expect anns.teacher.get("{anns.path}/tablets").text_at("items.0.id") == kept.id
    expect anns.teacher.delete(anns.path).status() == 204
    expect kept.client.get("/students").status() == 401
  })
}

test "a class has at most 200 tablets, even if several are added at once" {
  set_time_limit(5m)
  with_server(() => {
    class = new_class("ann")
    first = new_tablet(class)
    for _ in 1..199 { _ = new_tablet(class) }
    (path, body) = ("{class.path}/tablets", `{"name":"Red","password":"ann's password"}`)
    expect_one_winner(
      race_to_write("st_key", _ => class.teacher.post(path, body)),
      201,
      "too_many_keys",
    )
    expect class.teacher.get(path).int_at("items.size") == 200

    // The limit is each class's own, and a revoked key frees its place.
    expect class.teacher.post("{add_class("ann", class.teacher).path}/tablets", body).status()
      == 201
    expect class.teacher.delete("{path}/{first.id}").status() == 204
    expect class.teacher.post(path, body).status() == 201
  })
}

test "a key that's made while its class is being deleted doesn't outlast the class" {
  with_server(() => {
    class = new_class("ann")
    replies = race_to_write("st_key", i => {
      wait(300ms * i)
      if i == 1 { return class.teacher.delete(class.path) }
      class.teacher.post("{class.path}/tablets", `{"name":"Red","password":"ann's password"}`)
    })

    expect statuses(replies) == [201, 204, 404]
    expect as_user("Red").with_login(replies[0], token_at: "key").get("/students").status() == 401
  })
}

test "a change of password can end the keys that the caller added, and no others" {
  with_server(() => {
    class = new_class("ann")
    tablets = [
      new_tablet(class),
      new_tablet(add_class("ann", class.teacher)),
      new_tablet(taught_by(class, "admin")),
    ]
    plain = try_change_password(class.teacher, "ann's password", "the second secret")
    expect plain.int_at("ended_tablets") == 0 and key_statuses(tablets) == [200, 200, 200]

    ann = as_user("ann").with_login(plain)
    for (old_password, password, end_tablets, status) in [
      ("the second secret", "the third secret", "null", 400),
      ("the second secret", "the third secret", `"yes"`, 400),
      ("the second secret", "the third secret", "1", 400),
      ("the second secret", "x", "true", 400),
      ("a wrong guess", "the third secret", "true", 403),
    ] {
      body = "\{\"old_password\":\"{old_password}\",\"password\":\"{password}\",\"end_tablets\":{end_tablets}}"
      expect (body, Int(ann.post("/password", body).status())) == (body, status)
      expect try_login("ann", "the second secret").status() == 200
      expect key_statuses(tablets) == [200, 200, 200]
    }

    changed = try_change_password(ann, "the second secret", "the third secret", end_tablets: true)
    expect changed.status() == 200
    expect changed.body
      == json.object()
        .put("id", plain.text_at("id"))
        .put("name", "ann")
        .put("role", 0)
        .put("disabled", false)
        .put("invited", false)
        .put("guest", false)
        .put("unconfirmed", false)
        .put("ended_tablets", 2)
        .put("token", changed.text_at("token"))
        .finish()
    expect try_login("ann", "the third secret").status() == 200
    expect key_statuses(tablets) == [401, 401, 200]

    expect renew_password(logged_in("admin"), "admin", end_tablets: true).int_at("ended_tablets")
      == 1
    expect key_statuses(tablets) == [401, 401, 401]
  })
}

test "no answer is saved through a key once the change of password that ended it has been answered" {
  with_server(() => {
    school = new_school()
    school.expect_no_late_answer(() => renew_password(school.ann.client, "ann", end_tablets: true))
  })
}

// The thief has a session of their own, and in the admin's case, a class with none of their keys.
test "a tablet that's added during a change of password is refused, or ended with the rest" {
  (name, ended) = each(("ann", 3), ("admin", 1))
  with_server(() => {
    school = new_school()
    (owner, thief) = (logged_in(name), logged_in(name))
    body = json.object().put("name", "Pink").put("password", "{name}'s password").finish()
    replies = race_to_write("st_key", i => {
      wait(300ms * i)
      if i == 1 { return renew_password(owner, name, end_tablets: true) }
      thief.post("{school.class.path}/tablets", body)
    })

    expect replies[1].int_at("ended_tablets") == ended and replies[2].status() == 401
    expect as_user("Pink").with_login(replies[0], token_at: "key").get("/students").status() == 401
    expect logged_in("admin").get("{school.class.path}/tablets").int_at("items.size") == 3 - ended
  })
}

test "a password and its keys change together, whatever fails" {
  set_time_limit(5m)
  with_server(() => {
    school = new_school()
    changed = simulate(() => {
      try_change_password(
        school.ann.client,
        "ann's password",
        "a better password",
        end_tablets: true,
      )
    })

    expect becomes_true(2m, () => school.bo.client.get("/classes").end is :status(200))
    is_changed = try_login("ann", "a better password").status() == 200
    if changed.end is :status(200) { expect is_changed }
    expect key_statuses([school.red, school.blue])
      == if is_changed { [401, 401] } else { [200, 200] }
  })
}

test "an admin's change of password ends their keys to every class, but not another admin's" {
  with_server(() => {
    start(["ADMIN_NAME=head", "ADMIN_PASSWORD=head's password"])
    (anns, own) = (new_class("ann"), add_class("admin", logged_in("admin")))
    tablets = [anns, own].flat_map(class => {
      ["admin", "head"].map(name => new_tablet(taught_by(class, name)))
    })

    expect renew_password(logged_in("admin"), "admin", end_tablets: true).int_at("ended_tablets")
      == 2
    expect key_statuses(tablets) == [401, 200, 401, 200]
  })
}

// Bo has Ann's old class 2B, and Cy has been removed. Ann still has 3C, and an earlier admin has
// 4D. Each key is "tablet_" and then its name.
const old_school: [Sql] = [
  """
    insert into st_member (id, name, login_name, role, stamp)
    values ('head', 'head', 'head', 1, 'x'), ('ann', 'ann', 'ann', 0, 'x'),
      ('bo', 'bo', 'bo', 0, 'x')
    """,
  "insert into class (teacher_id, name) values ('bo', '2B'), ('ann', '3C'), ('head', '4D')",
  """
    insert into st_key (id, sum, holder, maker, kind, scopes, name, made)
    select '181455f4210082d' || row_number() over (), sha256(('tablet_' || name)::bytea),
      'tenant:device:' || class_id, maker, 'device', '', name, now()
    from (values
      ('red', 1, 'ann'), ('blue', 1, 'ann'), ('gray', 1, 'cy'), ('green', 1, 'head'),
      ('pink', 1, 'bo'), ('gold', 2, 'ann'), ('teal', 3, 'head')) old (name, class_id, maker)
    """,
]

fn old_key_statuses(names: [Str]) -> List<Int> {
  names.map(name => {
    Int(
      as_user(name).with_header("authorization", "Bearer tablet_{name}").get("/students").status()
    )
  })
}

test "in older data, a key ends unless it was added by its class's teacher or the admin" {
  with_old_rows(:before_hand_overs_ended_keys, old_school, () => {
    admin = logged_in("admin")
    expect old_key_statuses(["red", "blue", "gray"]) == [401, 401, 401]
    expect old_key_statuses(["green", "pink", "gold", "teal"]) == [200, 200, 200, 200]
    listed = admin.get("/classes/1/tablets")
    expect listed.int_at("items.size") == 2 and listed.contains("green") and listed.contains("pink")

    // Those that are left end as newer keys do.
    expect try_hand_over(admin, "/classes/1", "ann").int_at("ended_tablets") == 1
    expect try_hand_over(admin, "/classes/3", "ann").int_at("ended_tablets") == 0
    expect old_key_statuses(["red", "pink", "green", "gold", "teal"]) == [401, 401, 200, 200, 200]
    expect admin.post("/teachers/ann/reset", `{"end_tablets":true}`).int_at("ended_tablets") == 1
    expect old_key_statuses(["green", "gold", "teal"]) == [200, 401, 200]
  })
}

test "in older data, an admin's change of password ends the keys that they had added" {
  with_old_rows(:before_hand_overs_ended_keys, old_school, () => {
    expect run_command("ADMIN_NAME=head ADMIN_PASSWORD=\"head's password\" reset-admin").exit_code
      == 0
    expect renew_password(logged_in("head"), "head", end_tablets: true).int_at("ended_tablets") == 2
    expect old_key_statuses(["green", "teal", "pink", "gold"]) == [401, 401, 200, 200]
  })
}

type Step =
  | add
  | add_as_admin
  | revoke
  | hand_over
  | hand_to_nobody
  | reset
  | reset_and_end
  | change_password
  | change_and_end
  | remove

type Person = Int where 0 <= it <= 2
type ClassIndex = Int where 0 <= it <= 1

const the_admin = 2

data Added { tablet: TestTablet, class: ClassIndex, adder: Person, is_ended: Bool = false }

// What the rules say of a school with two classes, beside the clients that call the server.
data Model {
  people: List<TestTeacher>,
  desks: List<Desk>,
  teacher_of: List<Person>,
  keys: List<Added> = [],
}

fn name_of(person: Person) -> Str { ["ann", "bo", "admin"][person] }

fn new_model() -> Model {
  admin = logged_in("admin")
  people: List<TestTeacher> = [
    new_teacher("ann"),
    new_teacher("bo"),
    TestTeacher { id: admin.get("/teachers").text_at("items.0.id"), client: admin },
  ]
  var model = Model { people, desks: [], teacher_of: [0, 0] }
  for class in 0..=1 {
    added = add_class("ann", people[0].client)
    model.desks.push(Desk {
      class: added,
      tablet: anonymous(),
      student_id: new_student(added, "Zoe"),
    })

    model.add(class, 0)
  }

  model
}

fn Model.add(edit self, class: ClassIndex, adder: Person) {
  path = copy @desks[class].class.path
  tablet =
    new_tablet(TestClass { teacher_name: name_of(adder), teacher: @people[adder].client, path })
  desk = Desk { ..copy @desks[class], tablet: tablet.client }
  expect post(desk, tablet.id, "3+5", 8).status() == 200
  @keys.push(Added { tablet, class, adder })
}

// Returns how many of them were working.
fn Model.end_keys(edit self, should_end: fn(Added) -> Bool) -> Int {
  count = @keys.count(key => not key.is_ended and should_end(key))
  for edit key in @keys {
    if should_end(key) { key.is_ended = true }
  }

  count
}

fn Model.take_step(edit self, step: Step, class: ClassIndex, person: Person) {
  (admin, path) = (copy @people[the_admin].client, copy @desks[class].class.path)
  (id, outgoing) = (copy @people[person].id, @teacher_of[class])
  match step {
    :add => @add(class, outgoing)
    :add_as_admin => @add(class, the_admin)
    :revoke => {
      lost = copy (@keys.last_where(key => key.class == class and not key.is_ended) else return)
      expect admin.delete("{path}/tablets/{lost.tablet.id}").status() == 204
      _ = @end_keys(key => key.tablet.id == lost.tablet.id)
    }
    :hand_over => {
      handed = try_hand_over(admin, path, id)
      ends_keys = person != outgoing and outgoing != the_admin
      ended = @end_keys(key => ends_keys and key.class == class and key.adder == outgoing)
      expect handed.status() == 200 and handed.int_at("ended_tablets") == ended
      @teacher_of[class] = person
    }
    :hand_to_nobody => expect try_hand_over(admin, path, "nobody").status() == 409
    :reset | :reset_and_end => {
      ends_keys = step is :reset_and_end
      reset =
        admin.post("/teachers/{id}/reset", json.object().put("end_tablets", ends_keys).finish())
      if person == the_admin {
        expect reset.status() == 403
        return
      }

      ended = @end_keys(key => ends_keys and key.adder == person)
      expect reset.int_at("ended_tablets") == ended
      @people[person].client = joined(name_of(person), reset)
    }
    :change_password | :change_and_end => {
      ends_keys = step is :change_and_end
      changed = renew_password(@people[person].client, name_of(person), ends_keys)
      ended = @end_keys(key => ends_keys and key.adder == person)
      expect changed.int_at("ended_tablets") == ended
      @people[person].client = as_user(name_of(person)).with_login(changed)
    }
    :remove => if person != the_admin {
      has_class = @teacher_of.has(person)
      expect admin.delete("/teachers/{id}").status() == if has_class { 409 } else { 204 }
      if not has_class { @people[person] = new_teacher(name_of(person)) }
    }
  }
}

fn Model.expect_keys(self) {
  for key in @keys {
    status = key.tablet.client.get("/students").status()

    // The harm, said without the rules for which keys end.
    if status == 200 {
      expect key.adder == @teacher_of[key.class] or key.adder == the_admin
    }

    expect status == if key.is_ended { 401 } else { 200 }
  }

  for class, desk in @desks {
    listed = @people[the_admin].client.get("{desk.class.path}/tablets")
    working = @keys.filter(key => key.class == class and not key.is_ended)
    expect listed.int_at("items.size") == working.size
    expect working.all(key => listed.contains(key.tablet.id))
  }
}

test "just the keys that should work do, whatever happens to the classes and their teachers" (
  steps: [(Step, ClassIndex, Person); 10],
) {
  set_time_limit(10m)
  with_server(() => {
    var model = new_model()
    for (step, class, person) in steps {
      before = saved_progress()
      model.take_step(step, class, person)
      model.expect_keys()
      if step is not :add | :add_as_admin { expect saved_progress() == before }
    }
  })
}

test "Postgres refuses a hand-over that leaves a teacher's key, and a key that it can't tie to one" {
  with_server(() => {
    school = new_school()
    expect run_sql(
      "update class set teacher_id = (select id from st_member where name = 'bo')"
    ) fails error.Error { status: 409, .. }
    expect run_sql("""
      insert into st_key (id, sum, holder, maker, kind, scopes, name, made)
      select 'stray', 'stray', holder, maker, kind, scopes, name, made from st_key limit 1
      """) fails error.Error { status: 500, .. }
    expect school.ann.client.get("{school.class.path}/tablets").int_at("items.size") == 2
  })
}

test "Postgres refuses an admin's key that isn't recorded as theirs" {
  with_server(() => {
    _ = new_tablet(add_class("admin", logged_in("admin")))
    expect run_sql("""
      insert into st_key (id, sum, holder, maker, kind, scopes, name, made)
      select 'stray', 'stray', holder, maker, kind, scopes, name, made from st_key
      """) fails error.Error { status: 500, .. }
  })
}

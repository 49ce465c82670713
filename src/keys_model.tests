// Compares the keys that work with a model of the rule in NOTES.md, over drawn histories.
import json
import server/scenarios { anonymous, as_user }
import ./main { with_server }
import ./testing/keys { renew_password }
import ./testing/scene { saved_progress }
import ./testing/school {
  Desk, TestClass, TestTablet, TestTeacher, add_class, joined, logged_in, new_student, new_tablet,
  new_teacher, post, try_hand_over,
}

with scenarios

type Step =
  | add
  | add_as_admin
  | revoke
  | hand_over
  | hand_to_nobody
  | reset
  | reset_and_end
  | change_password
  | change_and_end
  | remove

type Person = Int where 0 <= it <= 2
type ClassIndex = Int where 0 <= it <= 1

const the_admin = 2

data Added { tablet: TestTablet, class: ClassIndex, adder: Person, is_ended: Bool = false }

// What the rules say of a school with two classes, beside the clients that call the server.
data Model {
  people: List<TestTeacher>,
  desks: List<Desk>,
  teacher_of: List<Person>,
  keys: List<Added> = [],
}

fn name_of(person: Person) -> Str { ["ann", "bo", "admin"][person] }

fn new_model() -> Model {
  admin = logged_in("admin")
  people: List<TestTeacher> = [
    new_teacher("ann"),
    new_teacher("bo"),
    TestTeacher { id: admin.get("/teachers").text_at("items.0.id"), client: admin },
  ]
  var model = Model { people, desks: [], teacher_of: [0, 0] }
  for class in 0..=1 {
    added = add_class("ann", people[0].client)
    model.desks.push(Desk {
      class: added,
      tablet: anonymous(),
      student_id: new_student(added, "Zoe"),
    })

    model.add(class, 0)
  }

  model
}

fn Model.add(edit self, class: ClassIndex, adder: Person) {
  path = copy @desks[class].class.path
  tablet =
    new_tablet(TestClass { teacher_name: name_of(adder), teacher: @people[adder].client, path })
  desk = Desk { ..copy @desks[class], tablet: tablet.client }
  expect post(desk, tablet.id, "3+5", 8).status() == 200
  @keys.push(Added { tablet, class, adder })
}

// Returns how many of them were working.
fn Model.end_keys(edit self, should_end: fn(Added) -> Bool) -> Int {
  count = @keys.count(key => not key.is_ended and should_end(key))
  for edit key in @keys {
    if should_end(key) { key.is_ended = true }
  }

  count
}

fn Model.take_step(edit self, step: Step, class: ClassIndex, person: Person) {
  (admin, path) = (copy @people[the_admin].client, copy @desks[class].class.path)
  (id, outgoing) = (copy @people[person].id, @teacher_of[class])
  match step {
    :add => @add(class, outgoing)
    :add_as_admin => @add(class, the_admin)
    :revoke => {
      lost = copy (@keys.last_where(key => key.class == class and not key.is_ended) else return)
      expect admin.delete("{path}/tablets/{lost.tablet.id}").status() == 204
      _ = @end_keys(key => key.tablet.id == lost.tablet.id)
    }
    :hand_over => {
      handed = try_hand_over(admin, path, id)
      ends_keys = person != outgoing and outgoing != the_admin
      ended = @end_keys(key => ends_keys and key.class == class and key.adder == outgoing)
      expect handed.status() == 200 and handed.int_at("ended_tablets") == ended
      @teacher_of[class] = person
    }
    :hand_to_nobody => expect try_hand_over(admin, path, "nobody").status() == 409
    :reset | :reset_and_end => {
      ends_keys = step is :reset_and_end
      reset =
        admin.post("/teachers/{id}/reset", json.object().put("end_tablets", ends_keys).finish())
      if person == the_admin {
        expect reset.status() == 403
        return
      }

      ended = @end_keys(key => ends_keys and key.adder == person)
      expect reset.int_at("ended_tablets") == ended
      @people[person].client = joined(name_of(person), reset)
    }
    :change_password | :change_and_end => {
      ends_keys = step is :change_and_end
      changed = renew_password(@people[person].client, name_of(person), ends_keys)
      ended = @end_keys(key => ends_keys and key.adder == person)
      expect changed.int_at("ended_tablets") == ended
      @people[person].client = as_user(name_of(person)).with_login(changed)
    }
    :remove => if person != the_admin {
      has_class = @teacher_of.has(person)
      expect admin.delete("/teachers/{id}").status() == if has_class { 409 } else { 204 }
      if not has_class { @people[person] = new_teacher(name_of(person)) }
    }
  }
}

fn Model.expect_keys(self) {
  for key in @keys {
    status = key.tablet.client.get("/students").status()

    // The harm, said without the rules for which keys end.
    if status == 200 {
      expect key.adder == @teacher_of[key.class] or key.adder == the_admin
    }

    expect status == if key.is_ended { 401 } else { 200 }
  }

  for class, desk in @desks {
    listed = @people[the_admin].client.get("{desk.class.path}/tablets")
    working = @keys.filter(key => key.class == class and not key.is_ended)
    expect listed.int_at("items.size") == working.size
    expect working.all(key => listed.contains(key.tablet.id))
  }
}

test "just the keys that should work do, whatever happens to the classes and their teachers" (
  steps: [(Step, ClassIndex, Person); 10],
) {
  set_time_limit(10m)
  with_server(() => {
    var model = new_model()
    for (step, class, person) in steps {
      before = saved_progress()
      model.take_step(step, class, person)
      model.expect_keys()
      if step is not :add | :add_as_admin { expect saved_progress() == before }
    }
  })
}

import server/access_test { Customer }
import server/scenarios
import ./answers { new_desk, post }
import ./main { with_server }
import ./tablets { new_tablet }
import ./teachers { logged_in }

with scenarios

fn set_up_class(name: Str) -> Customer {
  desk = new_desk(name)
  (teacher, path, lost) = (copy desk.class.teacher, copy desk.class.path, new_tablet(desk.class))
  _ = post(desk, "{name}'s answer", "3+5", 7)
  Customer {
    people: [copy teacher, desk.tablet],
    staff: [logged_in("admin")],
    staff_only: ["/teachers/*", "/classes/:class_id/teacher"],
    refused: [(desk.tablet, "/classes/*")],
    leavers: [
      (lost.client, logged_in("admin").new_request("DELETE", "{path}/tablets/{lost.id}", "")),
    ],
  }
}

// This finds each route by itself, including any that's added later.
test "each route keeps one class's teacher and tablets out of another class" {
  set_time_limit(5m)
  access_test.run(with_server, set_up_class, [
    // An invitation works for whoever holds its code, and has nothing to do with a tablet's key.
    :shared_input("POST /join", "code"),
    :outlives_removal("POST /join"),
  ])
}

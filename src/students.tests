import json
import tasks
import server/scenarios { TestClient }
import ./main { expect_one_winner, race_to_write, run_sql, with_server }
import ./teachers { new_teacher }

with scenarios

// A class and its teacher. `path` is the start of its routes.
pub data TestClass { teacher_name: Text, teacher: TestClient, path: Text }

pub fn new_class(teacher_name: Str) -> TestClass {
  add_class(teacher_name, new_teacher(teacher_name).client)
}

pub fn add_class(teacher_name: Str, teacher: TestClient) -> TestClass {
  added = teacher.post("/classes", json.object().put("name", "{teacher_name}'s class").finish())
  TestClass { teacher_name, teacher, path: "/classes/{added.int_at("id")}" }
}

pub fn new_student(class: TestClass, name: Str) -> Int {
  class.teacher.post("{class.path}/students", json.object().put("name", name).finish()).int_at("id")
}

test "a teacher adds, renames and removes students, who are listed by name" {
  with_server(() => {
    class = new_class("ann")
    (zoe, max) = (new_student(class, "Zoe"), new_student(class, "Max"))
    expect class.teacher.get("{class.path}/students").int_at("items.0.id") == max
    expect class.teacher.patch("{class.path}/students/{zoe}", `{"name":"Zoë"}`).status() == 200
    expect class.teacher.delete("{class.path}/students/{max}").status() == 204
    expect class.teacher.get("{class.path}/students").json_at("items") == `[{"id":1,"name":"Zoë"}]`
  })
}

test "another class's student can't be reached through either class" {
  with_server(() => {
    (anns, bos) = (new_class("ann"), new_class("bo"))
    zoe = new_student(anns, "Zoe")
    expect bos.teacher.delete("{anns.path}/students/{zoe}").status() == 404
    expect bos.teacher.delete("{bos.path}/students/{zoe}").status() == 404
  })
}

test "a class has at most 200 students, even if several are added at once" {
  set_time_limit(5m)
  with_server(() => {
    class = new_class("ann")
    for n in 0..199 { _ = new_student(class, "Student {n}") }
    path = "{class.path}/students"
    statuses = simulate(
      only: [],
      () => tasks.map_index(3, _ => class.teacher.post(path, `{"name":"Zoe"}`).status()),
    )
    expect statuses.sorted() == [201, 409, 409]
  })
}

test "of three students who are counted before any is saved, one gets the last place" {
  with_server(() => {
    class = new_class("ann")
    run_sql("insert into student (class_id, name) select 1, 'Max' from generate_series(1, 199)")
    replies =
      race_to_write("student", _ => class.teacher.post("{class.path}/students", `{"name":"Zoe"}`))
    expect_one_winner(replies, 201, "too_many_students")
    other = add_class("ann", class.teacher)
    expect class.teacher.post("{other.path}/students", `{"name":"Zoe"}`).status() == 201
  })
}

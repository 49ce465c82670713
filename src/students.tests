import json
import tasks
import server/scenarios
import ./main { with_server }
import ./testing/scene { expect_one_winner, race_to_write, run_sql, statuses }
import ./testing/school { add_class, names, names_in, new_class, new_student, new_tablet }

with scenarios

test "a teacher adds, renames and removes students, who are listed by name" {
  with_server(() => {
    class = new_class("ann")
    (zoe, max) = (new_student(class, "Zoe"), new_student(class, "Max"))
    expect class.teacher.get("{class.path}/students").int_at("items.0.id") == max
    expect class.teacher.patch("{class.path}/students/{zoe}", `{"name":"Zoë"}`).status() == 200
    expect class.teacher.delete("{class.path}/students/{max}").status() == 204
    expect class.teacher.get("{class.path}/students").json_at("items") == `[{"id":1,"name":"Zoë"}]`
  })
}

test "a student's name has at most 100 characters" {
  with_server(() => {
    class = new_class("ann")
    for (size, status) in [(100, 201), (101, 400)] {
      body = json.object().put("name", "é".repeat(size)).finish()
      expect class.teacher.post("{class.path}/students", body).status() == status
    }
  })
}

// Adds the students, and expects every list of them to be in the order of `sorted`.
fn expect_listed(added: [Str], sorted: [Text]) {
  class = new_class("ann")
  for name in added { _ = new_student(class, name) }
  expect names(class) == sorted
  expect names_in(new_tablet(class).client.get("/students")) == sorted
  expect names_in(class.teacher.get("{class.path}/progress")) == sorted
  for query in ["", "?only=planned"] {
    rows = class.teacher.get("{class.path}/progress.csv{query}").body.lines()
    expect rows[1..].map(row => copy row.split(',').list()[1]) == sorted
  }
}

test "students are listed by name, ignoring case and accents, and then by id" {
  with_server(
    () => expect_listed(
      ["Zoe", "adam", "Émile", "Ben", "emile", "Eve", "de Vries"],
      ["adam", "Ben", "de Vries", "Émile", "emile", "Eve", "Zoe"],
    )
  )
}

test "that goes for other alphabets, and however an accent was typed" {
  with_server(
    () => expect_listed(
      [
        "Ян",
        "Pia",
        "Øyvind",
        "emile",
        "E\u{301}mile",
        "ÉMILE",
        "Mia",
        "Łukasz",
        "анна",
        "Anna",
        "Ann Z",
        "Ann",
      ],
      [
        "Ann",
        "Ann Z",
        "Anna",
        "emile",
        "E\u{301}mile",
        "ÉMILE",
        "Łukasz",
        "Mia",
        "Øyvind",
        "Pia",
        "анна",
        "Ян",
      ],
    )
  )
}

test "ß is ss and Æ is ae, and digits and apostrophes go by their code points" {
  with_server(
    () => expect_listed(
      ["Kit 2", "Kit 10", "Strauß", "Strauss", "Afi", "Æsa", "Ada", "Oates", "O'Hara"],
      ["Ada", "Æsa", "Afi", "Kit 10", "Kit 2", "O'Hara", "Oates", "Strauß", "Strauss"],
    )
  )
}

test "another class's student can't be reached through either class" {
  with_server(() => {
    (anns, bos) = (new_class("ann"), new_class("bo"))
    zoe = new_student(anns, "Zoe")
    expect bos.teacher.delete("{anns.path}/students/{zoe}").status() == 404
    expect bos.teacher.delete("{bos.path}/students/{zoe}").status() == 404
  })
}

test "a class has at most 200 students, even if several are added at once" {
  set_time_limit(5m)
  with_server(() => {
    class = new_class("ann")
    for n in 0..199 { _ = new_student(class, "Student {n}") }
    path = "{class.path}/students"
    replies =
      simulate(only: [], () => tasks.map_index(3, _ => class.teacher.post(path, `{"name":"Zoe"}`)))
    expect statuses(replies).sorted() == [201, 409, 409]
  })
}

test "of three students who are counted before any is saved, one gets the last place" {
  with_server(() => {
    class = new_class("ann")
    run_sql("insert into student (class_id, name) select 1, 'Max' from generate_series(1, 199)")
    replies =
      race_to_write("student", _ => class.teacher.post("{class.path}/students", `{"name":"Zoe"}`))
    expect_one_winner(replies, 201, "too_many_students")
    other = add_class("ann", class.teacher)
    expect class.teacher.post("{other.path}/students", `{"name":"Zoe"}`).status() == 201
  })
}

import tasks
import server/scenarios { Reply, anonymous }
import ./main { with_server }
import ./testing/scene { expect_one_winner, race_to_write, run_sql }
import ./testing/school { logged_in, new_class, new_teacher, try_hand_over }

with scenarios

test "adding a class takes a login and a name" {
  with_server(() => {
    admin = logged_in("admin")
    expect admin.post("/classes", `{"name":"2B"}`).text_at("name") == "2B"
    expect admin.post("/classes", `{"name":" "}`).status() == 400
    expect anonymous().post("/classes", `{"name":"2B"}`).status() == 401
  })
}

test "a change keeps the fields that it leaves out" {
  with_server(() => {
    ann = new_teacher("ann").client
    expect ann.post("/classes", `{"name":"2B"}`).int_at("time_limit_ms") == 3000
    expect ann.patch("/classes/1", `{"time_limit_ms":5000}`).text_at("name") == "2B"
    expect ann.patch("/classes/1", `{"name":"3B"}`).int_at("time_limit_ms") == 5000
    expect ann.patch("/classes/1", `{"time_limit_ms":0}`).status() == 400
    expect ann.delete("/classes/1").status() == 204
    expect ann.get("/classes").int_at("items.size") == 0
  })
}

test "a class is its teacher's until the admin hands it over" {
  with_server(() => {
    (admin, ann, bo) = (logged_in("admin"), new_teacher("ann").client, new_teacher("bo"))
    _ = ann.post("/classes", `{"name":"2B"}`)
    expect admin.get("/classes").int_at("items.size") == 1
    expect bo.client.get("/classes").int_at("items.size") == 0
    expect bo.client.delete("/classes/1").status() == 404

    expect try_hand_over(bo.client, "/classes/1", bo.id).status() == 403
    expect try_hand_over(admin, "/classes/1", "nobody").status() == 409
    expect try_hand_over(admin, "/classes/1", bo.id).status() == 200
    expect ann.delete("/classes/1").status() == 404
    expect bo.client.delete("/classes/1").status() == 204
  })
}

test "a teacher has at most 200 classes, even if several are added at once" {
  set_time_limit(5m)
  with_server(() => {
    ann = new_teacher("ann").client
    for _ in 0..199 { expect ann.post("/classes", `{"name":"2B"}`).status() == 201 }
    replies =
      simulate(only: [], () => tasks.map_index(3, _ => ann.post("/classes", `{"name":"2B"}`)))
    expect replies.count(reply => reply.status() == 201) == 1
    expect replies.count(reply => reply.contains("too_many_classes")) == 2
  })
}

fn class_ids(listed: Reply) -> List<Int> {
  List.filled_by(listed.int_at("items.size"), i => listed.int_at("items.{i}.id"))
}

test "classes are listed 200 at a time" {
  set_time_limit(5m)
  with_server(() => {
    (_, bo, admin) = (new_class("ann"), new_teacher("bo").client, logged_in("admin"))
    for _ in 0..200 { expect bo.post("/classes", `{"name":"2C"}`).status() == 201 }
    bos = bo.get("/classes")
    expect class_ids(bos) == List.filled_by(200, i => i + 2) and not bos.body.contains("next")

    first = admin.get("/classes")
    expect class_ids(first) == List.filled_by(200, i => i + 1)
    rest = admin.get("/classes?after={first.text_at("next")}")
    expect class_ids(rest) == [201] and not rest.body.contains("next")
  })
}

test "two changes to a class at once are both kept" {
  with_server(() => {
    ann = new_teacher("ann").client
    _ = ann.post("/classes", `{"name":"2B"}`)
    changes = [`{"name":"3B"}`, `{"time_limit_ms":5000}`]
    _ = simulate(only: [], () => tasks.map_index(2, i => ann.patch("/classes/1", changes[i])))
    classes = ann.get("/classes")
    expect classes.text_at("items.0.name") == "3B"
      and classes.int_at("items.0.time_limit_ms") == 5000
  })
}

test "of three classes that are counted before any is saved, one gets the last place" {
  with_server(() => {
    (ann, bo) = (new_teacher("ann").client, new_teacher("bo").client)
    _ = ann.post("/classes", `{"name":"2B"}`)
    run_sql(
      "insert into class (teacher_id, name) select teacher_id, name from class, generate_series(1, 198)"
    )
    replies = race_to_write("class", _ => ann.post("/classes", `{"name":"2B"}`))
    expect_one_winner(replies, 201, "too_many_classes")

    // Each teacher has their own 200, and so does the admin, who sees everyone's.
    expect bo.post("/classes", `{"name":"2C"}`).status() == 201
    expect logged_in("admin").post("/classes", `{"name":"2D"}`).status() == 201
  })
}

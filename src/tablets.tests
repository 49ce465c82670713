import server/scenarios { anonymous, as_user, wait }
import ./main { with_server }
import ./testing/scene { expect_one_winner, race_to_write, statuses }
import ./testing/school { add_class, new_class, new_student, new_tablet, new_teacher }

with scenarios

test "a tablet lists only its own class's students" {
  with_server(() => {
    (anns, bos) = (new_class("ann"), new_class("bo"))
    _ = (new_student(anns, "Zoe"), new_student(bos, "Max"))
    expect new_tablet(bos).client.get("/students").json_at("items") == `[{"id":2,"name":"Max"}]`
    expect anonymous().get("/students").status() == 401
  })
}

test "a tablet isn't a teacher, and a teacher isn't a tablet" {
  with_server(() => {
    class = new_class("ann")
    tablet = new_tablet(class).client
    expect tablet.get("{class.path}/students").status() == 401
    expect tablet.post("/classes", `{"name":"2B"}`).status() == 401
    expect class.teacher.get("/students").status() == 401
  })
}

test "a class's list of tablets says who added each" {
  with_server(() => {
    ann = new_teacher("ann")
    class = add_class("ann", ann.client)
    _ = new_tablet(class)
    expect ann.client.get("{class.path}/tablets").text_at("items.0.added_by") == ann.id
  })
}

test "making a key takes the teacher's password" {
  with_server(() => {
    class = new_class("ann")
    expect class.teacher.post("{class.path}/tablets", `{"name":"Red","password":"a wrong guess"}`)
        .status()
      == 403
    expect class.teacher.get("{class.path}/tablets").int_at("items.size") == 0
  })
}

test "a key ends when it's revoked, or with its class" {
  with_server(() => {
    (anns, bos) = (new_class("ann"), new_class("bo"))
    (lost, kept) = (new_tablet(anns), new_tablet(anns))
    expect bos.teacher.delete("{bos.path}/tablets/{lost.id}").status() == 404
    expect anns.teacher.delete("{anns.path}/tablets/{lost.id}").status() == 204
    expect lost.client.get("/students").status() == 401
    expect kept.client.get("/students").status() == 200
    expect anns.teacher.get("{anns.path}/tablets").text_at("items.0.id") == kept.id
    expect anns.teacher.delete(anns.path).status() == 204
    expect kept.client.get("/students").status() == 401
  })
}

test "a class has at most 200 tablets, even if several are added at once" {
  set_time_limit(5m)
  with_server(() => {
    class = new_class("ann")
    first = new_tablet(class)
    for _ in 1..199 { _ = new_tablet(class) }
    (path, body) = ("{class.path}/tablets", `{"name":"Red","password":"ann's password"}`)
    expect_one_winner(
      race_to_write("st_key", _ => class.teacher.post(path, body)),
      201,
      "too_many_keys",
    )
    expect class.teacher.get(path).int_at("items.size") == 200

    // The limit is each class's own, and a revoked key frees its place.
    expect class.teacher.post("{add_class("ann", class.teacher).path}/tablets", body).status()
      == 201
    expect class.teacher.delete("{path}/{first.id}").status() == 204
    expect class.teacher.post(path, body).status() == 201
  })
}

test "a key that's made while its class is being deleted doesn't outlast the class" {
  with_server(() => {
    class = new_class("ann")
    replies = race_to_write("st_key", i => {
      wait(300ms * i)
      if i == 1 { return class.teacher.delete(class.path) }
      class.teacher.post("{class.path}/tablets", `{"name":"Red","password":"ann's password"}`)
    })

    expect statuses(replies) == [201, 204, 404]
    expect as_user("Red").with_login(replies[0], token_at: "key").get("/students").status() == 401
  })
}

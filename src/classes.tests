import server/scenarios { anonymous }
import ./main { with_server }
import ./teachers { logged_in }

with scenarios

test "adding a class takes a login and a name" {
  with_server(() => {
    admin = logged_in("admin")
    expect admin.post("/classes", `{"name":"2B"}`).text_at("name") == "2B"
    expect admin.post("/classes", `{"name":" "}`).status() == 400
    expect anonymous().post("/classes", `{"name":"2B"}`).status() == 401
  })
}

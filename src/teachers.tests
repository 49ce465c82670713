import json
import server/scenarios { Reply, TestClient, anonymous, as_user }
import ./main { with_server }

with scenarios

fn try_login(name: Str, password: Str) -> Reply {
  anonymous().post("/login", json.object().put("name", name).put("password", password).finish())
}

pub fn logged_in(name: Str) -> TestClient {
  as_user(name).with_login(try_login(name, "{name}'s password"))
}

test "the admin logs in with the password from the settings" {
  with_server(() => {
    expect try_login("admin", "admin's password").status() == 200
    expect try_login("admin", "a wrong guess").status() == 401
  })
}

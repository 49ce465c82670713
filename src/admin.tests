import json
import server/scenarios { CommandResult, Reply, TestClient, as_user, run_command }
import ./main { with_server }
import ./students { new_class }
import ./tablets { new_tablet, taught_by }
import ./teachers { logged_in, try_login }

with scenarios

fn reset_admin(password: Str) -> CommandResult {
  run_command("ADMIN_PASSWORD='{password}' reset-admin")
}

fn change_password(admin: TestClient, from: Str, to: Str) -> Reply {
  admin.post("/password", json.object().put("old_password", from).put("password", to).finish())
}

test "reset-admin shuts out a thief who changed the admin's password, and nobody else" {
  with_server(() => {
    class = new_class("ann")
    tablets = [new_tablet(class), new_tablet(taught_by(class, "admin"))]
    _ = change_password(logged_in("admin"), "admin's password", "a thief's password")
    thief = as_user("thief").with_login(try_login("admin", "a thief's password"))

    expect reset_admin("a fresh start").exit_code == 0
    expect thief.get("/classes").status() == 401
    expect try_login("admin", "a thief's password").status() == 401
    admin = as_user("admin").with_login(try_login("admin", "a fresh start"))
    expect admin.get("/teachers").status() == 200
    expect class.teacher.get("/classes").status() == 200
    expect tablets.all(tablet => tablet.client.get("/students").status() == 200)
  })
}

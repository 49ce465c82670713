import server/scenarios {
  CommandResult, TestClient, anonymous, as_user, run_command, start, start_command, wait, wait_for,
}
import server/test_db
import ./main { with_server }
import ./testing/scene { race_to_write }
import ./testing/school {
  logged_in, new_class, new_tablet, taught_by, try_change_password, try_login,
}

with scenarios

fn reset_admin(password: Str) -> CommandResult {
  run_command("ADMIN_PASSWORD='{password}' reset-admin")
}

test "reset-admin shuts out a thief who changed the admin's password, and nobody else" {
  with_server(() => {
    class = new_class("ann")
    tablets = [new_tablet(class), new_tablet(taught_by(class, "admin"))]
    _ = try_change_password(logged_in("admin"), "admin's password", "a thief's password")
    thief = as_user("thief").with_login(try_login("admin", "a thief's password"))

    expect reset_admin("a fresh start").exit_code == 0
    expect thief.get("/classes").status() == 401
    expect try_login("admin", "a thief's password").status() == 401
    admin = as_user("admin").with_login(try_login("admin", "a fresh start"))
    expect admin.get("/teachers").status() == 200
    expect class.teacher.get("/classes").status() == 200
    expect tablets.all(tablet => tablet.client.get("/students").status() == 200)
  })
}

test "reset-admin ignores the case of the admin's name" {
  with_server(() => {
    admin = logged_in("admin")
    expect run_command("ADMIN_NAME=ADMIN ADMIN_PASSWORD='a fresh start' reset-admin").exit_code == 0
    expect admin.get("/classes").status() == 401
    expect try_login("admin", "a fresh start").status() == 200
  })
}

// Every table that a reset or an ordinary start could write.
fn saved_accounts() -> List<List<Text?>> {
  test_db.rows("select * from st_member order by id")
    + test_db.rows("select sum::text, who, stamp::text from st_session order by sum")
    + test_db.rows("select * from st_added_admin order by name_hash")
    + test_db.rows("select id from st_key order by id")
}

test "a command that's refused says why, and changes nothing" {
  with_server(() => {
    _ = new_tablet(new_class("ann"))
    before = saved_accounts()
    for (command, reason) in [
      ("ADMIN_NAME=ann reset-admin", "ADMIN_NAME"),
      ("ADMIN_NAME=nobody reset-admin", "ADMIN_NAME"),
      ("ADMIN_NAME= reset-admin", "ADMIN_NAME"),
      ("ADMIN_PASSWORD=x reset-admin", "ADMIN_PASSWORD"),
      ("ADMIN_PASSWORD=password reset-admin", "ADMIN_PASSWORD"),
      ("ADMIN_PASSWORD= reset-admin", "ADMIN_PASSWORD"),
      ("ADMIN_NAME=nobody reset-admn", "reset-admin"),
      ("ADMIN_NAME=nobody ''", "reset-admin"),
      ("reset-admin admin", "reset-admin"),
      ("reset-admin reset-admin", "reset-admin"),
    ] {
      refused = run_command(command)
      expect (command, refused.exit_code, refused.stderr.contains(reason)) == (command, 2, true)
      expect saved_accounts() == before
    }
  })
}

test "a change of password or a login that meets reset-admin doesn't outlast it" {
  is_thief_first = each(true, false)
  with_server(() => {
    thief = logged_in("admin")
    replies = race_to_write("st_member", i => {
      if i == 2 { return try_login("admin", "admin's password") }
      if is_thief_first == (i == 1) { wait(700ms) }
      if i == 0 {
        return try_change_password(thief, "admin's password", "a thief's password")
      }

      expect reset_admin("a fresh start").exit_code == 0
      try_login("admin", "a fresh start")
    })

    expect replies[1].status() == 200
    for reply in [replies[0], replies[2]].filter(reply => reply.status() == 200) {
      expect as_user("thief").with_login(reply).get("/classes").status() == 401
    }

    expect try_login("admin", "a thief's password").status() == 401
    expect try_login("admin", "a fresh start").status() == 200
  })
}

// Its first start adds the second admin. A scene's `start` stops it along with the first server.
fn start_second_server() {
  _ = start_command("PORT=9000 ADMIN_NAME=head ADMIN_PASSWORD='the second secret'")
  wait_for(10s, () => anonymous().with_port(9000).get("/healthz").end is :status(200))
}

type Step = log_in | change_password | restart | reset | reset_to_same
type Which = Int where 0 <= it <= 1

// `sessions` has each that they've ever had, and whether it should still work.
data Admin { name: Text, password: Text, sessions: List<(TestClient, Bool)> = [] }

fn Admin.log_in(edit self) -> TestClient {
  client = as_user(@name).with_login(try_login(@name, @password))
  @sessions.push((copy client, true))
  client
}

fn Admin.take_password(edit self, password: Text) {
  if password != @password { expect try_login(@name, @password).status() == 401 }
  @password = password
  for edit session in @sessions { session.1 = false }
}

test "whatever two admins have done, just their latest passwords and sessions work, on both servers" (
  steps: [(Step, Which); 6],
) {
  set_time_limit(5m)
  with_server(() => {
    start_second_server()
    var admins = [
      Admin { name: "admin", password: "admin's password" },
      Admin { name: "head", password: "the second secret" },
    ]
    for edit admin in admins { _ = admin.log_in() }
    for n, (step, which) in steps {
      edit admin = admins[which]
      fresh = "secret number {n}"
      match step {
        :log_in => _ = admin.log_in()
        :change_password => {
          client = admin.log_in()
          changed = try_change_password(client, admin.password, fresh)
          admin.take_password(fresh)
          admin.sessions.push((as_user(admin.name).with_login(changed), true))
        }
        :restart => {
          start(["ADMIN_NAME={admin.name}", "ADMIN_PASSWORD={fresh}"])
          start_second_server()
          expect try_login(admin.name, fresh).status() == 401
        }
        :reset | :reset_to_same => {
          password = if step is :reset { fresh } else { copy admin.password }
          command = "ADMIN_NAME={admin.name} ADMIN_PASSWORD=\"{password}\" reset-admin"
          expect run_command(command).exit_code == 0
          admin.take_password(password)
        }
      }

      for (client, works) in admins.flat_map(one => one.sessions) {
        for server in [copy client, client.with_port(9000)] {
          expect server.get("/teachers").status() == if works { 200 } else { 401 }
        }
      }
    }

    for admin in admins { expect try_login(admin.name, admin.password).status() == 200 }
  })
}

import json
import server/scenarios { as_user, move_clock }
import ./main { with_server }
import ./testing/scene { expect_one_winner, race_to_write }
import ./testing/school { logged_in, new_teacher, try_change_password, try_join, try_login }

with scenarios

test "the admin logs in with the password from the settings" {
  with_server(() => {
    expect try_login("admin", "admin's password").status() == 200
    expect try_login("admin", "a wrong guess").status() == 401
  })
}

test "only the admin invites, and a code works once" {
  with_server(() => {
    code = logged_in("admin").post("/teachers", `{"name":"ann"}`).text_at("code")
    expect try_join("a guess", "ann's password").status() == 403
    expect try_join(code, "ann's password").status() == 204
    expect try_join(code, "a thief's password").status() == 403
    expect logged_in("admin").post("/teachers", `{"name":"ann"}`).status() == 409
    expect logged_in("admin").get("/teachers").text_at("items.1.name") == "ann"
    expect logged_in("ann").post("/teachers", `{"name":"bo"}`).status() == 403
    expect logged_in("ann").get("/teachers").status() == 403
  })
}

test "an invitation's code lasts a week" {
  with_server(() => {
    admin = logged_in("admin")
    anns = admin.post("/teachers", `{"name":"ann"}`).text_at("code")
    bos = admin.post("/teachers", `{"name":"bo"}`).text_at("code")
    move_clock(24h * 7 - 1m)
    expect try_join(anns, "ann's password").status() == 204
    move_clock(2m)
    expect try_join(bos, "bo's password").status() == 403
  })
}

test "a reset shuts a teacher out until they use the new code" {
  with_server(() => {
    ann = new_teacher("ann")
    code = logged_in("admin").post("/teachers/{ann.id}/reset", "").text_at("code")
    expect ann.client.post("/logout", "").status() == 401
    expect try_login("ann", "ann's password").status() == 401
    expect try_join(code, "a better password").status() == 204
    expect try_login("ann", "a better password").text_at("id") == ann.id
  })
}

test "a new teacher isn't given the account of a namesake who has been reset" {
  with_server(() => {
    (admin, smith) = (logged_in("admin"), new_teacher("Smith"))
    _ = smith.client.post("/classes", `{"name":"2B"}`)
    code = admin.post("/teachers/{smith.id}/reset", "").text_at("code")
    expect admin.post("/teachers", `{"name":"smith"}`).status() == 409
    expect try_join(code, "Smith's password").status() == 204
    expect logged_in("Smith").get("/classes").int_at("items.size") == 1
  })
}

type Step = invite | join | reset | remove | wait_a_week
type Spelling = Int where 0 <= it <= 2

// `code` is the one that the teacher was last handed, while it should work.
data Account { id: Text, code: Text? }

test "adding a teacher makes a new account or is refused, whatever has happened to the others" (
  steps: [(Step, Spelling); 12],
) {
  set_time_limit(5m)
  with_server(() => {
    var known = Map<Text, Account>(), ids = Set<Text>()
    for (step, spelling) in steps {
      admin = logged_in("admin")
      name = ["smith", "Smith", "jo@school.example"][spelling]
      key = name.lower_ascii()
      match (step, known.get(key)) {
        (:wait_a_week, _) => {
          move_clock(24h * 7 + 1m)
          for _, edit account in known { account.code = none }
        }
        (_, none) => {
          added = admin.post("/teachers", json.object().put("name", name).finish())
          expect added.status() == 201 and not ids.has(added.text_at("id"))
          ids.add(added.text_at("id"))
          known[key] = Account { id: added.text_at("id"), code: added.text_at("code") }
        }
        (:invite, some(_)) => {
          expect admin.post("/teachers", json.object().put("name", name).finish()).status() == 409
        }
        (:join, some(account)) => if account.code is some(code) {
          expect try_join(code, "a good password").status() == 204
          expect try_login(name, "a good password").text_at("id") == account.id
          known[key] = Account { id: account.id, code: none }
        }
        (:reset, some(account)) => {
          code = admin.post("/teachers/{account.id}/reset", "").text_at("code")
          known[key] = Account { id: account.id, code }
        }
        (:remove, some(account)) => {
          expect admin.delete("/teachers/{account.id}").status() == 204
          _ = known.swap_remove(key)
        }
      }
    }
  })
}

test "of three teachers of one name who are added at once, one gets an account" {
  with_server(() => {
    admin = logged_in("admin")
    replies = race_to_write("st_member", _ => admin.post("/teachers", `{"name":"ann"}`))
    expect_one_winner(replies, 201, "taken")
  })
}

test "a teacher changes their password, and logs out" {
  with_server(() => {
    ann = new_teacher("ann").client
    changed = try_change_password(ann, "ann's password", "a better password")
    expect try_login("ann", "ann's password").status() == 401
    again = as_user("ann").with_login(changed)
    expect again.post("/logout", "").status() == 204
    expect again.post("/logout", "").status() == 401
  })
}

test "a teacher can be removed only if they have no class" {
  with_server(() => {
    (admin, ann, bo) = (logged_in("admin"), new_teacher("ann"), new_teacher("bo"))
    _ = ann.client.post("/classes", `{"name":"2B"}`)
    expect admin.delete("/teachers/{ann.id}").status() == 409
    expect admin.delete("/teachers/{bo.id}").status() == 204
    expect bo.client.post("/classes", `{"name":"2C"}`).status() == 401
  })
}

test "the list of teachers has `shut` in place of `disabled`" {
  with_server(() => {
    _ = new_teacher("ann")
    listed = logged_in("admin").get("/teachers")
    expect listed.text_at("items.1.name") == "ann" and listed.json_at("items.1.shut") == "false"
    expect not listed.contains("disabled")
  })
}

test "the admin can't reset or remove themselves" {
  with_server(() => {
    admin = logged_in("admin")
    path = "/teachers/{admin.get("/teachers").text_at("items.0.id")}"
    for refused in [admin.post("{path}/reset", ""), admin.delete(path)] {
      expect refused.status() == 403 and refused.text_at("code") == "outranked"
    }
  })
}

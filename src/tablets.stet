// Teachers give each classroom tablet a key, and revoke it if the tablet is lost.
import error
import json { Json }
import server/account { Password }
import server/api_keys_sql { Key }
import server/auth
import server/db { Tx }
import server/http { CallKey, Request, Response }
import server/members
import server/verbs { Verbs }
import ./access { Teacher }
import ./classes { Name }
import ./database { accounts }

pub fn add_routes(edit router: http.Router<Text>) {
  router.read("GET /classes/:class_id/tablets", list_tablets)
  router.change_after("DELETE /classes/:class_id/tablets/:id", find_tablet, revoke_tablet)

  // A key is never stored, so a retry can't be sent the same one.
  router.with(members.slow, group => {
    group.change_after(
      "POST /classes/:class_id/tablets",
      confirm_teacher,
      add_tablet,
      key: :ignored,
    )
  })
}

const max_tablets_per_class = 200

data Listed is Json { id: Text, name: Text, added_by: Text, last_used_at: Moment? }
data Tablets is Json { items: List<Listed> }

fn listed(key: Key) -> Listed {
  Listed { id: key.id, name: key.label, added_by: key.creator, last_used_at: key.last_used_at }
}

fn list_tablets(teacher: Teacher) -> Tablets { Tablets { items: teacher.keys().map(listed) } }

data NewTablet is Json { name: Name, password: Password }

// A key outlasts the session that made it, so a stolen session isn't enough to make one.
fn confirm_teacher(teacher: Teacher, take _key: CallKey, request: Request, new: NewTablet) -> Name {
  members.confirm_caller(request, teacher.signed_in, new.password, accounts)
  new.name
}

fn add_tablet(teacher: Teacher, edit tx: Tx, name: Name) -> Response {
  managing = teacher.lock_class(edit tx)
  token = auth.new_prefixed_token("tablet_")
  key = managing.add_key(edit tx, teacher.signed_in, name, token, max_tablets_per_class)
  http.json(201, json.encode(listed(key))).with_token("key", token)
}

// Revoking an unknown key is no error, which would let a mistyped id leave a lost tablet working.
fn find_tablet(teacher: Teacher, take _key: CallKey, id: Text) -> Text {
  if not list_tablets(teacher).items.any(tablet => tablet.id == id) { fail error.not_found() }
  id
}

fn revoke_tablet(teacher: Teacher, edit tx: Tx, id: Text) {
  teacher.lock_class(edit tx).revoke_key(edit tx, id)
}

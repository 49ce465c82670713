// Teachers' accounts. The admin invites each teacher with a code, and they choose their password.
import error
import json { Json }
import client/new_token { NewToken }
import server/account { Password }
import server/auth
import server/db { Tx }
import server/http { Anyone, NoLimit, Request, Response, SignedIn, Staff }
import server/members { Member }
import server/members_sql
import server/password_reset
import server/verbs { Verbs }
import ./access
import ./database { accounts }

pub fn add_routes(edit router: http.Router<Text>) {
  router.write("POST /logout", log_out)
  router.read("GET /teachers", list_teachers)
  router.change("DELETE /teachers/:id", remove_teacher)

  // A code is never stored, so a retry can't be sent the same one.
  router.change("POST /teachers", invite, key: :ignored)
  router.change_after("POST /teachers/:id/reset", read_reset, invite_again, key: :ignored)

  // These hash a password, so they get a longer time limit. The library limits guesses itself.
  router.with(members.slow, group => {
    group.write("POST /login", log_in)
    group.write("POST /join", join)
    group.write("POST /password", change_password)
  })
}

fn log_in(_: Anyone<NoLimit>, request: Request) -> Response {
  members.log_in_by_name(request, accounts)
}

fn log_out(teacher: SignedIn<Text>, request: Request) -> Response {
  members.log_out(request, teacher, accounts)
}

data NewTeacher is Json { name: Text }

fn invite(admin: Staff<Text>, edit tx: Tx, new: NewTeacher) -> Response {
  // This refuses a name that's taken, even by a teacher who has no password yet.
  added = members.add_account(edit tx, new.name, members.no_password(), accounts)
  code = auth.new_token()
  give_code(admin, edit tx, added.to_member(), code).to_response(201).with_token("code", code)
}

// The library finds the account by its name, and any earlier code for it stops working.
fn give_code(admin: Staff<Text>, edit tx: Tx, teacher: Member, code: NewToken) -> Member {
  password_reset.invite_by_hand(edit tx, teacher.name, code, members.as_staff(admin), accounts)
}

data ResetOptions is Json { end_tablets: Bool = false }
data Reset { teacher: Member, options: ResetOptions }

fn read_reset(
  _: Staff<Text>,
  take _key: http.CallKey,
  id: Text,
  body: http.Body,
  sent: http.Later<ResetOptions>,
) -> Reset {
  Reset {
    teacher: error.found(members_sql.get(id)),
    options: if body.bytes.is_empty() { ResetOptions {} } else { sent.read() },
  }
}

// For a lost code, or a forgotten or a stolen password. It stops working at once, and so do the
// sessions.
fn invite_again(admin: Staff<Text>, edit tx: Tx, reset: Reset) -> Response {
  id = reset.teacher.id

  // This waits for the teacher's changes that have begun, and refuses later ones. So it comes
  // first, or a key that's being added could be missed.
  members.set_password(edit tx, id, members.no_password(), members.as_staff(admin), accounts)

  ended_tablets = if reset.options.end_tablets {
    access.revoke_keys_of(admin, edit tx, id)
  } else {
    0
  }

  code = auth.new_token()
  account_response(201, give_code(admin, edit tx, reset.teacher, code), ended_tablets)
    .with_token("code", code)
}

// A Member's own JSON is its saved form, so this spells out the fields that `to_response` sends.
fn account_response(status: u16, teacher: Member, ended_tablets: Int) -> Response {
  body = json.object()
    .put("id", teacher.id)
    .put("name", teacher.name)
    .put("role", teacher.role)
    .put("disabled", teacher.disabled)
    .put("invited", teacher.invited)
    .put("guest", teacher.guest)
    .put("unconfirmed", teacher.unconfirmed)
    .put("ended_tablets", ended_tablets)
  http.json(status, body.finish())
}

data Join is Json { code: Text, password: Password }

fn join(_: Anyone<NoLimit>, request: Request, form: Join) -> Response {
  password_reset.finish(request, form.code, form.password, accounts, (_, _) => http.empty(204))
}

data NewPassword is Json { old_password: Password, password: Password, end_tablets: Bool = false }

fn change_password(teacher: SignedIn<Text>, request: Request, form: NewPassword) -> Response {
  members.new_password(
    request,
    teacher,
    form.old_password,
    form.password,
    accounts,
    (tx, member) => {
      // This is in the new password's transaction, which has waited for any key that's being added.
      ended_tablets = if form.end_tablets { access.revoke_own_keys(edit tx, teacher) } else { 0 }
      account_response(200, member, ended_tablets)
    },
  )
}

data Teachers is Json { items: List<Member> }

fn list_teachers(_: Staff<Text>) -> Teachers { Teachers { items: members_sql.list().items } }

// A class's foreign key refuses this with 409 while the teacher still has the class.
fn remove_teacher(admin: Staff<Text>, edit tx: Tx, id: Text) {
  members.remove_account(edit tx, id, members.as_staff(admin), accounts)
}

// The command reset-admin. No route can shut an admin out, since nobody outranks them, so that's
// left to whoever can run the program with the database's address.
import error
import settings
import server/db { Db }
import server/members
import server/members_sql
import server/row
import ./access
import ./database { accounts }

pub fn reset() {
  name = settings.text("ADMIN_NAME") else fail settings.invalid("ADMIN_NAME", "it isn't set")
  password =
    settings.secret("ADMIN_PASSWORD") else fail settings.invalid("ADMIN_PASSWORD", "it isn't set")
  hash = members.hash_password(
    password.expose(),
    accounts,
  ) catch error.Error { status: 400, reason, .. } {
    fail settings.invalid("ADMIN_PASSWORD", reason)
  }

  var opened = db.open_from_settings(db.all_read_committed())
  found = with Db = opened { find_account(name) }
  if found is not some(admin) or admin.role < access.admin_role {
    fail settings.invalid("ADMIN_NAME", "no admin has that name")
  }

  // This refuses another app's database. It comes after the checks, since it may change the tables.
  opened.migrate<database.Migrations>()

  // A new password ends their sessions, but not their tablets' keys.
  with Db = opened {
    db.transaction(tx => {
      members.set_password(edit tx, admin.id, hash, members.allowed_by_app(), accounts)
    })
  }

  Console.print("{name} has the new password, and their sessions have ended.")
}

// There are no tables until the first ordinary start.
fn find_account(name: Str) -> members.Member? {
  has_tables = row.required(db.one<Bool>("select to_regclass('st_member') is not null"))
  if has_tables { members_sql.by_name(name) } else { none }
}

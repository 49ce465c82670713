// Who is calling, and which rows they may reach. A statement takes each table from one of these
// functions, so a handler can't forget whose rows they are.

import sql
import server/auth
import server/http { SignedIn }
import server/members_sql
import server/row_ids
import server/tables
import ./database

pub const admin_role = 1

pub fn sign_in(request: http.SignInRequest) -> auth.SignIn<Text> {
  members_sql.identify_caller(request, database.accounts)
}

pub type Classes {}
Classes is tables.Shared { name = "class" }

pub Classes is row_ids.Table {
  Key = Int
  fn column() -> row_ids.Column { Classes.whole().ids_in("id") }
}

// A teacher reaches their own classes, and the admin reaches all of them.
pub fn classes_of(teacher: SignedIn<Text>) -> sql.Writable<Classes, sql.Everyone> {
  if teacher.role >= admin_role { return Classes.rows() }
  Classes.rows().restrict_to("teacher_id = {teacher.id}")
}

// Who is calling, and which rows they may reach. A statement takes each table from one of these
// functions, so a handler can't forget whose rows they are. This file signs callers in, and each of
// its parts has the tables for one subject.
part access/classes, access/history, access/keys, access/students

import error
import sql
import client/new_token { NewToken }
import server/api_keys_sql
import server/auth
import server/db { Tx }
import server/http { SignedIn, Staff }
import server/members_sql
import server/row_ids
import server/tables
import server/verbs
import ./database
import ./plan { OwnPlan }

pub const admin_role = 1

pub fn sign_in(request: http.SignInRequest) -> auth.SignIn<Text> {
  by_key = api_keys_sql.by_api_key(request.bearer(), members_sql.account_of)
  if by_key is :unknown { members_sql.identify_caller(request, database.accounts) } else { by_key }
}

// A tablet's key works only on routes that have these options, and a teacher's session on the rest.
pub const for_tablets: http.Options = http.Options { caller_kinds: ["device"] }

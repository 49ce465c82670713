// Who is calling, and which rows they may reach. A statement takes each table from one of these
// functions, so a handler can't forget whose rows they are.

import error
import sql
import client/new_token { NewToken }
import server/api_keys_sql
import server/auth
import server/db { Tx }
import server/http { SignedIn, Staff }
import server/members_sql
import server/row_ids
import server/tables
import server/verbs
import ./database
import ./plan { OwnPlan }

pub const admin_role = 1

pub fn sign_in(request: http.SignInRequest) -> auth.SignIn<Text> {
  by_key = api_keys_sql.by_api_key(request.bearer(), members_sql.account_of)
  if by_key is :unknown { members_sql.identify_caller(request, database.accounts) } else { by_key }
}

// A tablet's key works only on routes that have these options, and a teacher's session on the rest.
pub const for_tablets: http.Options = http.Options { caller_kinds: ["device"] }

pub type Classes {}
Classes is tables.Shared { name = "class" }

pub Classes is row_ids.Table {
  Key = Int
  fn column() -> row_ids.Column { Classes.whole().ids_in("id") }
}

// A teacher reaches their own classes, and the admin reaches all of them.
pub fn classes_of(teacher: SignedIn<Text>) -> sql.Writable<Classes, sql.Everyone> {
  if teacher.role >= admin_role { return Classes.rows() }
  Classes.rows().restrict_to("teacher_id = {teacher.id}")
}

// A class that the caller has been let into.
pub check Classroom { pub readonly id: Int }

fn Classroom.writable_class(self) -> sql.Writable<Classes, sql.Everyone> {
  Classes.rows().where("id = {@id}")
}

pub fn Classroom.class(self) -> sql.Rows<Classes> { @writable_class().read_only() }

// The teacher of the class in the path, or the admin. Anyone else gets 404.
pub check Teacher { pub readonly signed_in: SignedIn<Text>, pub readonly classroom: Classroom }

data InClass { class_id: Int }

pub Teacher is verbs.Caller<Text> {
  checks = ["teaches the class"]

  fn admit(take by: SignedIn<Text>, given: InClass, edit tx: Tx) -> Teacher {
    id = error.found(tx.one<Int>("select id from {classes_of(by)} where id = {given.class_id}"))
    Teacher { signed_in: by, classroom: Classroom { id } }
  }
}

// A class that is locked until the commit, so that its changes take turns and it can't be handed
// over during one. The class, its students and its keys can't be changed without one.
pub check Managing { classroom: Classroom }

// It fails with 404 if the class was deleted or handed over since the teacher was let in.
pub fn Teacher.lock_class(self, edit tx: Tx) -> Managing {
  id = error.found(
    tx.one<Int>("select id from {classes_of(@signed_in)} where id = {@classroom.id} for update")
  )
  Managing { classroom: Classroom { id } }
}

// Locks the teacher's class and another, in the order of their ids, so that opposite moves can't
// deadlock. It fails with 404 unless the teacher reaches both.
pub fn Teacher.lock_class_and(self, edit tx: Tx, other_id: Int) -> (Managing, Managing) {
  ids = tx.all<Int>("""
    select id from {classes_of(@signed_in)} where id in ({@classroom.id}, {other_id})
    order by id for update
    """)
  if not ids.has(@classroom.id) or not ids.has(other_id) { fail error.not_found() }
  (
    Managing { classroom: Classroom { id: @classroom.id } },
    Managing { classroom: Classroom { id: other_id } },
  )
}

pub fn lock_any_class(_: Staff<Text>, edit tx: Tx, class_id: Int) -> Managing {
  id = error.found(tx.one<Int>("select id from {Classes.rows()} where id = {class_id} for update"))
  Managing { classroom: Classroom { id } }
}

pub fn lock_classes_taught_by(_: Staff<Text>, edit tx: Tx, teacher_id: Str) -> List<Managing> {
  tx.all<Int>(
    "select id from {Classes.rows()} where teacher_id = {teacher_id} order by id for update"
  ).map(id => Managing { classroom: Classroom { id } })
}

pub fn Managing.class(self) -> sql.Writable<Classes, sql.Everyone> { @classroom.writable_class() }

// To api_keys_sql a class is one device, which has a key for each tablet.
fn Classroom.device_id(self) -> Text { "{@id}" }

pub fn Teacher.keys(self) -> List<api_keys_sql.Key> {
  api_keys_sql.list_device_keys(@classroom.device_id())
}

// The keys that a class's teacher added, unless that's the admin. A row goes when its key does.
type TeacherKeys {}
TeacherKeys is tables.Shared { name = "teacher_key" }

fn Managing.teacher_keys(self) -> sql.Writable<TeacherKeys, sql.Everyone> {
  TeacherKeys.rows().restrict_to("class_id = {@classroom.id}")
}

// The rest of the keys, which a hand-over leaves alone.
type AdminKeys {}
AdminKeys is tables.Shared { name = "admin_key" }

pub fn Managing.add_key(
  self,
  edit tx: Tx,
  by: SignedIn<Text>,
  name: Str,
  token: NewToken,
  max_keys: Int,
) -> api_keys_sql.Key {
  options = api_keys_sql.Options { sessions: database.accounts.sessions() }
  rights = api_keys_sql.device_key_rights(@classroom.device_id())
  key = api_keys_sql.add(edit tx, by, name, token, options, rights, max_keys)
  if by.role < admin_role {
    tx.must_change("""
      insert into {@teacher_keys()} (key_id, class_id, teacher_id)
      values ({key.id}, {@classroom.id}, {by.id})
      """)
  } else {
    tx.must_change("""
      insert into {AdminKeys.rows()} (key_id, class_id, admin_id)
      values ({key.id}, {@classroom.id}, {by.id})
      """)
  }

  key
}

pub fn Managing.revoke_key(self, edit tx: Tx, id: Str) {
  api_keys_sql.revoke_device_keys(edit tx, @classroom.device_id(), id)
}

// Returns how many there were. It waits for any answers that they're saving.
pub fn Managing.revoke_teacher_keys(self, edit tx: Tx) -> Int {
  ids = tx.all<Text>("select key_id from {@teacher_keys()}")
  for id in ids { @revoke_key(edit tx, id) }
  ids.size
}

pub fn Managing.revoke_all_keys(self, edit tx: Tx) {
  api_keys_sql.revoke_device_keys(edit tx, @classroom.device_id())
}

data AddedKey is sql.Row { key_id: Text, class_id: Int }

// Revokes every key that the caller added, and returns how many there were. It waits for any
// answers that they're saving.
pub fn revoke_own_keys(edit tx: Tx, caller: SignedIn<Text>) -> Int {
  // Keys only change under their class's lock, so none of these can end meanwhile and count twice.
  _ = tx.all<Int>("select id from {classes_of(caller)} order by id for update")
  keys = tx.all<AddedKey>("""
    select key_id, class_id from {TeacherKeys.rows()} where teacher_id = {caller.id}
    union all select key_id, class_id from {AdminKeys.rows()} where admin_id = {caller.id}
    """)
  for key in keys {
    Managing { classroom: Classroom { id: key.class_id } }.revoke_key(edit tx, key.key_id)
  }

  keys.size
}

fn classroom_of_device(device_id: Str) -> Classroom {
  Classroom { id: device_id.to_int() else panic("a device's id is its class's") }
}

// A tablet's class comes from its key, and never from the request.
pub fn classroom_of(tablet: SignedIn<Text>) -> Classroom {
  classroom_of_device(api_keys_sql.device_of(tablet))
}

// The same, for a change. Revoking the key then waits until that has been saved.
pub fn lock_classroom_of(edit tx: Tx, tablet: SignedIn<Text>) -> Classroom {
  classroom_of_device(api_keys_sql.lock_device(edit tx, tablet))
}

// It isn't a child table of Classes, since a child's parent can never change.
pub type Students {}
Students is tables.Shared { name = "student" }

pub Students is row_ids.Table {
  Key = Int
  fn column() -> row_ids.Column { Students.whole().ids_in("id") }
}

fn Classroom.writable_students(self) -> sql.Writable<Students, sql.Everyone> {
  Students.rows().restrict_to("class_id = {@id}")
}

pub fn Classroom.students(self) -> sql.Rows<Students> { @writable_students().read_only() }

pub fn Managing.students(self) -> sql.Writable<Students, sql.Everyone> {
  @classroom.writable_students()
}

// It waits for any answer that's being saved. Answers and cards name only their student, so they
// follow without being written.
pub fn Managing.send_student(self, edit tx: Tx, id: Int, to: Managing) {
  leaving = Students.rows()
    .restrict_to("class_id = {@classroom.id}", after_write: "class_id = {to.classroom.id}")
  tx.must_change("update {leaving} set class_id = {to.classroom.id} where id = {id}")
}

// Takes one student out of the class, or with no id, all of them, and returns their ids. It waits
// for any answers that are being saved. Routes only reach students through a class, so they're
// gone.
pub fn Managing.drop_students(self, edit tx: Tx, id: Int?) -> List<Int> {
  leaving =
    Students.rows().restrict_to("class_id = {@classroom.id}", after_write: "class_id is null")
  tx.execute_all<Int>(
    "update {leaving} set class_id = null where id = coalesce({id}, id) returning id"
  )
}

// They're waiting to be erased.
pub fn deleted_students() -> sql.Writable<Students, sql.Everyone> {
  Students.rows().where("class_id is null")
}

pub type Cards {}

Cards is tables.OfParent {
  Parent = Students
  name = "card"
  parent_column = "student_id"
}

pub type Answers {}

Answers is tables.OfParent {
  Parent = Students
  name = "answer"
  parent_column = "student_id"
  outlives = ["fact"]  // It names a fact, and not a row of card.
}

pub fn answers_of_deleted_student(id: Int) -> sql.Writable<Answers> {
  Answers.under(deleted_students().as_parents()).writable().under_parent(id)
}

// A student who was found in the caller's class. Their progress can't be reached without one, so a
// statement returns at most one student's cards. A whole class's take too long to read at once.
pub check Enrolled {
  id: Int,
  pub readonly name: Text,
  pub readonly own_plan: OwnPlan,
  classroom: Classroom,
}

data StudentRow is sql.Row { name: Text, own_plan: OwnPlan }

const student_columns: Sql = "name, topics, families_per_day, time_limit_ms"

// Another class's student gets 404, as if they didn't exist.
pub fn Classroom.student(self, edit tx: Tx, id: Int) -> Enrolled {
  found =
    error.found(tx.one<StudentRow>("select {student_columns} from {@students()} where id = {id}"))
  Enrolled { id, name: found.name, own_plan: found.own_plan, classroom: Classroom { id: @id } }
}

fn Enrolled.writable_cards(self) -> sql.Writable<Cards> {
  Cards.under(@classroom.writable_students().as_parents()).writable().under_parent(@id)
}

pub fn Enrolled.cards(self) -> sql.Rows<Cards> { @writable_cards().read_only() }

fn Enrolled.writable_answers(self) -> sql.Writable<Answers> {
  Answers.under(@classroom.writable_students().as_parents()).writable().under_parent(@id)
}

pub fn Enrolled.answers(self) -> sql.Rows<Answers> { @writable_answers().read_only() }

// A student who is locked until the commit, so that their answers are recorded one at a time.
pub check Answering { pub readonly student: Enrolled }

pub fn Classroom.lock_student(self, edit tx: Tx, id: Int) -> Answering {
  found = error.found(tx.one<StudentRow>("""
    select {student_columns} from {@writable_students()} where id = {id} for update
    """))
  Answering {
    student: Enrolled {
      id,
      name: found.name,
      own_plan: found.own_plan,
      classroom: Classroom { id: @id },
    },
  }
}

pub fn Answering.cards(self) -> sql.Writable<Cards> { @student.writable_cards() }

pub fn Answering.answers(self) -> sql.Writable<Answers> { @student.writable_answers() }

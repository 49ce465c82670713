// A class's students, and those who are waiting to be erased.
part of access

// It isn't a child table of Classes, since a child's parent can never change.
pub type Students {}
Students is tables.Shared { name = "student" }

pub Students is row_ids.Table {
  Key = Int
  fn column() -> row_ids.Column { Students.whole().ids_in("id") }
}

fn Classroom.writable_students(self) -> sql.Writable<Students, sql.Everyone> {
  Students.rows().restrict_to("class_id = {@id}")
}

pub fn Classroom.students(self) -> sql.Rows<Students> { @writable_students().read_only() }

pub fn Managing.students(self) -> sql.Writable<Students, sql.Everyone> {
  @classroom.writable_students()
}

// It waits for any answer that's being saved. Answers and cards name only their student, so they
// follow without being written.
pub fn Managing.send_student(self, edit tx: Tx, id: Int, to: Managing) {
  leaving = Students.rows()
    .restrict_to("class_id = {@classroom.id}", after_write: "class_id = {to.classroom.id}")
  tx.must_change("update {leaving} set class_id = {to.classroom.id} where id = {id}")
}

// Routes only reach students through a class, so one who is taken out of theirs is gone. That waits
// for any answer of theirs that's being saved.
fn Managing.students_to_drop(self) -> sql.Writable<Students, sql.Everyone> {
  Students.rows().restrict_to("class_id = {@classroom.id}", after_write: "class_id is null")
}

// It fails with 404 if they aren't in the class.
pub fn Managing.drop_student(self, edit tx: Tx, id: Int) {
  dropped = tx.execute_one<Int>(
    "update {@students_to_drop()} set class_id = null where id = {id} returning id"
  )
  if dropped is none { fail error.not_found() }
}

// Returns their ids.
pub fn Managing.drop_all_students(self, edit tx: Tx) -> List<Int> {
  tx.execute_all<Int>("update {@students_to_drop()} set class_id = null returning id")
}

// They're waiting to be erased.
pub fn deleted_students() -> sql.Writable<Students, sql.Everyone> {
  Students.rows().where("class_id is null")
}

// A student who was found in the caller's class. Their progress can't be reached without one, so a
// statement returns at most one student's cards. A whole class's take too long to read at once.
pub check Enrolled {
  id: Int,
  pub readonly name: Text,
  pub readonly own_plan: OwnPlan,
  classroom: Classroom,
}

data StudentRow is sql.Row { name: Text, own_plan: OwnPlan }

const student_columns: Sql = "name, topics, families_per_day, time_limit_ms"

// Another class's student isn't found, and gets 404 as if they didn't exist.
fn Classroom.enrolled(self, id: Int, take found: StudentRow?) -> Enrolled {
  StudentRow { name, own_plan } = error.found(found)
  Enrolled { id, name, own_plan, classroom: self }
}

pub fn Classroom.student(self, edit tx: Tx, id: Int) -> Enrolled {
  @enrolled(id, tx.one<StudentRow>("select {student_columns} from {@students()} where id = {id}"))
}

// A student who is locked until the commit, so that their answers are recorded one at a time.
pub check Answering { pub readonly student: Enrolled }

pub fn Classroom.lock_student(self, edit tx: Tx, id: Int) -> Answering {
  found = tx.one<StudentRow>("""
    select {student_columns} from {@writable_students()} where id = {id} for update
    """)
  Answering { student: @enrolled(id, found) }
}

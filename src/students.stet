// A class's students.
import error
import json { Json }
import sql { Row }
import server/db { Tx }
import server/http { Created, SignedIn }
import server/row
import server/row_ids { Id }
import server/verbs { Verbs }
import ./access { Classroom, Students, Teacher }
import ./classes { Name }

pub fn add_routes(edit router: http.Router<Text>) {
  router.query("GET /classes/:class_id/students", list_students)
  router.change("POST /classes/:class_id/students", add_student)
  router.change("PATCH /classes/:class_id/students/:id", rename_student)
  router.change("DELETE /classes/:class_id/students/:id", remove_student)
  router.with(access.for_tablets, group => group.read("GET /students", list_for_tablet))
}

const max_students_per_class = 200

pub data Student is Json, Row { id: Id<Students>, name: Text }
pub data Roster is Json { items: List<Student> }

pub fn roster(edit tx: Tx, classroom: Classroom) -> Roster {
  Roster { items: tx.all<Student>("select id, name from {classroom.students()} order by name, id") }
}

fn list_students(teacher: Teacher, edit tx: Tx) -> Roster { roster(edit tx, teacher.classroom) }

fn list_for_tablet(tablet: SignedIn<Text>) -> Roster {
  classroom = access.classroom_of(tablet)
  db.snapshot(tx => roster(edit tx, classroom))
}

data Named is Json { name: Name }

fn add_student(teacher: Teacher, edit tx: Tx, new: Named) -> Created<Student> {
  students = teacher.lock_class(edit tx).students()
  count = row.required(tx.one<Int>("select count(*) from {students}"))
  if count >= max_students_per_class { fail error.conflict(code: "too_many_students") }
  Created(row.required(tx.execute_one<Student>("""
    insert into {students} (class_id, name) values ({teacher.classroom.id}, {new.name})
    returning id, name
    """)))
}

fn rename_student(teacher: Teacher, edit tx: Tx, id: Int, new: Named) -> Student {
  students = teacher.lock_class(edit tx).students()
  error.found(tx.execute_one<Student>("""
    update {students} set name = {new.name} where id = {id} returning id, name
    """))
}

fn remove_student(teacher: Teacher, edit tx: Tx, id: Int) {
  students = teacher.lock_class(edit tx).students()
  tx.must_change("delete from {students} where id = {id}")
}

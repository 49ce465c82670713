// A class's students.
import error
import json { Json }
import sql { Row }
import text_search
import server/db { Tx }
import server/http { Created, SignedIn }
import server/row
import server/row_ids { Id }
import server/verbs { Verbs }
import ./access { Classroom, Managing, Students, Teacher }
import ./classes { Name }
import ./erasing

pub fn add_routes(edit router: http.Router<Text>) {
  router.query("GET /classes/:class_id/students", list_students)
  router.change("POST /classes/:class_id/students", add_student)
  router.change("PATCH /classes/:class_id/students/:id", change_student)
  router.change("DELETE /classes/:class_id/students/:id", remove_student)
  router.with(access.for_tablets, group => group.read("GET /students", list_for_tablet))
}

const max_students_per_class = 200

pub data Student is Json, Row { id: Id<Students>, name: Text }
pub data Roster is Json { items: List<Student> }

// They're sorted here, since the database's order of text depends on its settings.
pub fn roster(edit tx: Tx, classroom: Classroom) -> Roster {
  found = tx.all<Student>("select id, name from {classroom.students()}")
  Roster { items: found.sorted_by(student => (text_search.fold(student.name), student.id.value)) }
}

fn list_students(teacher: Teacher, edit tx: Tx) -> Roster { roster(edit tx, teacher.classroom) }

fn list_for_tablet(tablet: SignedIn<Text>) -> Roster {
  classroom = access.classroom_of(tablet)
  db.snapshot(tx => roster(edit tx, classroom))
}

fn check_room(edit tx: Tx, class: Managing) {
  // With one more, the class that was counted has at most 200.
  claim if succeeds {
    any db.Tx.one<Int>(_, _) returned some(found) { found + 1 <= 200 }
  }

  count = row.required(tx.one<Int>("select count(*) from {class.students()}"))
  if count >= max_students_per_class { fail error.conflict(code: "too_many_students") }
}

data Named is Json { name: Name }

fn add_student(teacher: Teacher, edit tx: Tx, new: Named) -> Created<Student> {
  claim before db.Tx.execute_one<Student>(_, _) {
    any access.Teacher.lock_class(_, _) returned locked { check_room(_, locked) returned _ }
  }

  class = teacher.lock_class(edit tx)
  check_room(edit tx, class)
  Created(row.required(tx.execute_one<Student>("""
    insert into {class.students()} (class_id, name) values ({teacher.classroom.id}, {new.name})
    returning id, name
    """)))
}

data Changes { name: Name?, class_id: Int? }
Changes is Json { null_is_none = false }

fn change_student(teacher: Teacher, edit tx: Tx, id: Int, changes: Changes) -> Student {
  if changes.class_id is none { _ = error.check_field("name", changes.name, "is needed") }
  class = if changes.class_id is some(class_id) and class_id != teacher.classroom.id {
    move_student(teacher, edit tx, id, class_id)
  } else {
    teacher.lock_class(edit tx)
  }

  error.found(tx.execute_one<Student>("""
    update {class.students()} set name = coalesce({changes.name}, name)
    where id = {id} returning id, name
    """))
}

// Returns their new class.
fn move_student(teacher: Teacher, edit tx: Tx, id: Int, class_id: Int) -> Managing {
  (from, to) = teacher.lock_class_and(edit tx, class_id)

  // A student who has already left gets 404, even if they took the other class's last place.
  _ = teacher.classroom.student(edit tx, id)
  check_room(edit tx, to)
  from.send_student(edit tx, id, to)
  to
}

fn remove_student(teacher: Teacher, edit tx: Tx, id: Int) {
  class = teacher.lock_class(edit tx)
  erasing.delete_student(edit tx, class, id)
}

// Which classes a caller reaches, and the locks that a change to one needs.
part of access

pub type Classes {}
Classes is tables.Shared { name = "class" }

pub Classes is row_ids.Table {
  Key = Int
  fn column() -> row_ids.Column { Classes.whole().ids_in("id") }
}

// A teacher reaches their own classes, and the admin reaches all of them.
pub fn classes_of(teacher: SignedIn<Text>) -> sql.Writable<Classes, sql.Everyone> {
  if teacher.role >= admin_role { return Classes.rows() }
  Classes.rows().restrict_to("teacher_id = {teacher.id}")
}

// A class that the caller has been let into.
pub check Classroom { pub readonly id: Int }

fn Classroom.writable_class(self) -> sql.Writable<Classes, sql.Everyone> {
  Classes.rows().where("id = {@id}")
}

pub fn Classroom.class(self) -> sql.Rows<Classes> { @writable_class().read_only() }

// The teacher of the class in the path, or the admin. Anyone else gets 404.
pub check Teacher { pub readonly signed_in: SignedIn<Text>, pub readonly classroom: Classroom }

data InClass { class_id: Int }

pub Teacher is verbs.Caller<Text> {
  checks = ["teaches the class"]

  fn admit(take by: SignedIn<Text>, given: InClass, edit tx: Tx) -> Teacher {
    id = error.found(tx.one<Int>("select id from {classes_of(by)} where id = {given.class_id}"))
    Teacher { signed_in: by, classroom: Classroom { id } }
  }
}

// A class that is locked until the commit, so that its changes take turns and it can't be handed
// over during one. The class, its students and its keys can't be changed without one.
pub check Managing { classroom: Classroom }

// It fails with 404 if the class was deleted or handed over since the teacher was let in.
pub fn Teacher.lock_class(self, edit tx: Tx) -> Managing {
  id = error.found(
    tx.one<Int>("select id from {classes_of(@signed_in)} where id = {@classroom.id} for update")
  )
  Managing { classroom: Classroom { id } }
}

// Locks the teacher's class and another, in the order of their ids, so that opposite moves can't
// deadlock. It fails with 404 unless the teacher reaches both.
pub fn Teacher.lock_class_and(self, edit tx: Tx, other_id: Int) -> (Managing, Managing) {
  ids = tx.all<Int>("""
    select id from {classes_of(@signed_in)} where id in ({@classroom.id}, {other_id})
    order by id for update
    """)
  if not ids.has(@classroom.id) or not ids.has(other_id) { fail error.not_found() }
  (
    Managing { classroom: Classroom { id: @classroom.id } },
    Managing { classroom: Classroom { id: other_id } },
  )
}

pub fn lock_any_class(_: Staff<Text>, edit tx: Tx, class_id: Int) -> Managing {
  id = error.found(tx.one<Int>("select id from {Classes.rows()} where id = {class_id} for update"))
  Managing { classroom: Classroom { id } }
}

pub fn lock_classes_taught_by(_: Staff<Text>, edit tx: Tx, teacher_id: Str) -> List<Managing> {
  tx.all<Int>(
    "select id from {Classes.rows()} where teacher_id = {teacher_id} order by id for update"
  ).map(id => Managing { classroom: Classroom { id } })
}

pub fn Managing.class(self) -> sql.Writable<Classes, sql.Everyone> { @classroom.writable_class() }

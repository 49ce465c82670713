// Which classes a caller reaches, and the locks that a change to one needs.
part of access

pub type Classes {}
Classes is tables.Shared { name = "class" }

pub Classes is row_ids.Table {
  Key = Int
  fn column() -> row_ids.Column { Classes.whole().ids_in("id") }
}

// A teacher reaches their own classes, and the admin reaches all of them.
pub fn classes_of(teacher: SignedIn<Text>) -> sql.Writable<Classes, sql.Everyone> {
  if teacher.role >= admin_role { return Classes.rows() }
  Classes.rows().restrict_to("teacher_id = {teacher.id}")
}

// A class that the caller has been let into.
pub check Classroom { pub readonly id: Int }

fn Classroom.writable_class(self) -> sql.Writable<Classes, sql.Everyone> {
  Classes.rows().where("id = {@id}")
}

pub fn Classroom.class(self) -> sql.Rows<Classes> { @writable_class().read_only() }

// The teacher of the class in the path, or the admin. Anyone else gets 404.
pub check Teacher { pub readonly signed_in: SignedIn<Text>, pub readonly classroom: Classroom }

data InClass { class_id: Int }

pub Teacher is verbs.Caller<Text> {
  checks = ["teaches the class"]

  fn admit(take by: SignedIn<Text>, given: InClass, edit tx: Tx) -> Teacher {
    id = error.found(tx.one<Int>("select id from {classes_of(by)} where id = {given.class_id}"))
    Teacher { signed_in: by, classroom: Classroom { id } }
  }
}

// A class that is locked until the commit, so that its changes take turns and it can't be handed
// over during one. The class, its students and its keys can't be changed without one.
pub check Managing { classroom: Classroom }

// Every lock on a class is taken here. They go in the order of their ids, so that two changes which
// each lock several can't deadlock.
fn lock_classes(edit tx: Tx, classes: sql.Writable<Classes, sql.Everyone>) -> List<Managing> {
  ids = tx.all<Int>("select id from {classes} order by id for update")
  ids.map(id => Managing { classroom: Classroom { id } })
}

// It fails with 404 unless that class is among those that were locked.
fn locked_class(locked: [Managing], id: Int) -> Managing {
  error.found(locked.first_where(class => class.classroom.id == id))
}

// It fails with 404 if the class was deleted or handed over since the teacher was let in.
pub fn Teacher.lock_class(self, edit tx: Tx) -> Managing {
  locked = lock_classes(edit tx, classes_of(@signed_in).where("id = {@classroom.id}"))
  locked_class(locked, @classroom.id)
}

// Locks the teacher's class and another. It fails with 404 unless the teacher reaches both.
pub fn Teacher.lock_class_and(self, edit tx: Tx, other_id: Int) -> (Managing, Managing) {
  locked =
    lock_classes(edit tx, classes_of(@signed_in).where("id in ({@classroom.id}, {other_id})"))
  (locked_class(locked, @classroom.id), locked_class(locked, other_id))
}

pub fn lock_any_class(_: Staff<Text>, edit tx: Tx, class_id: Int) -> Managing {
  locked_class(lock_classes(edit tx, Classes.rows().where("id = {class_id}")), class_id)
}

pub fn Managing.class(self) -> sql.Writable<Classes, sql.Everyone> { @classroom.writable_class() }

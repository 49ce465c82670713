// Teachers manage their classes.
import error
import format { Flat }
import json { Json }
import sql { Row }
import server/db { Page, Tx }
import server/http { Created, SignedIn, Staff }
import server/owned
import server/row
import server/row_ids { Id }
import server/verbs { Verbs }
import ./access { Classes, Teacher }
import ./erasing
import ./plan { TimeLimit }

pub fn add_routes(edit router: http.Router<Text>) {
  router.read("GET /classes", list_classes)
  router.change("POST /classes", add_class)
  router.change("PATCH /classes/:class_id", change_class)
  router.change("DELETE /classes/:class_id", delete_class)
  router.change("PUT /classes/:class_id/teacher", hand_over)
}

const max_classes_per_teacher = 200

pub type Name = Text
  where not it.is_blank() and it.char_count() <= 100, "must have 1 to 100 characters"

data Class is Json, Row { id: Id<Classes>, teacher_id: Text, name: Text, time_limit_ms: Int }

// What a teacher chooses.
data Choices is Json, Row { name: Name, time_limit_ms: TimeLimit = 3000 }

fn list_classes(caller: SignedIn<Text>, paging: owned.Wanted<200>) -> Page<Class> {
  db.page<Class>(access.classes_of(caller), "id", paging.page())
}

fn add_class(caller: SignedIn<Text>, edit tx: Tx, new: Choices) -> Created<Class> {
  tx.lock(caller.owner())
  classes = access.classes_of(caller)
  count = row.required(tx.one<Int>("select count(*) from {classes} where teacher_id = {caller.id}"))
  if count >= max_classes_per_teacher { fail error.conflict(code: "too_many_classes") }
  Created(row.required(tx.execute_one<Class>("""
    insert into {classes} (teacher_id, name, time_limit_ms)
    values ({caller.id}, {new.name}, {new.time_limit_ms}) returning *
    """)))
}

fn change_class(teacher: Teacher, edit tx: Tx, patch: http.Patch<Choices>) -> Class {
  class = teacher.lock_class(edit tx).class()
  chosen =
    patch.applied_to(row.required(tx.one<Choices>("select name, time_limit_ms from {class}")))
  row.required(tx.execute_one<Class>("""
    update {class} set name = {chosen.name}, time_limit_ms = {chosen.time_limit_ms} returning *
    """))
}

fn delete_class(teacher: Teacher, edit tx: Tx) {
  managing = teacher.lock_class(edit tx)
  managing.revoke_all_keys(edit tx)
  erasing.delete_all_students(edit tx, managing)
  tx.must_change("delete from {managing.class()}")
}

data NewTeacher is Json { teacher_id: Text }
data HandedOver is Json { class: Flat<Class>, ended_tablets: Int }

// The foreign key refuses a teacher who doesn't exist, and then no key ends.
fn hand_over(admin: Staff<Text>, edit tx: Tx, class_id: Int, new: NewTeacher) -> HandedOver {
  managing = access.lock_any_class(admin, edit tx, class_id)
  outgoing = row.required(tx.one<Text>("select teacher_id from {managing.class()}"))
  ended_tablets = if outgoing == new.teacher_id { 0 } else { managing.revoke_teacher_keys(edit tx) }
  class = row.required(tx.execute_one<Class>("""
    update {managing.class()} set teacher_id = {new.teacher_id} returning *
    """))
  HandedOver { class: Flat(class), ended_tablets }
}

// Teachers plan their students' drills.
import format { Flat }
import json { Json }
import server/db { Tx }
import server/http
import server/row
import server/verbs { Verbs }
import ./access { Classroom, Teacher }
import ./facts { Family }
import ./plan { OwnPlan, PerDay, Plan }
import ./topics { Topic, Topics }

pub fn add_routes(edit router: http.Router<Text>) {
  router.query("GET /classes/:class_id/plan", show_class_plan)
  router.change("PUT /classes/:class_id/plan", set_class_plan)
  router.query("GET /classes/:class_id/students/:id/plan", show_student_plan)
  router.change("PUT /classes/:class_id/students/:id/plan", set_student_plan)
}

pub fn class_plan(edit tx: Tx, classroom: Classroom) -> Plan {
  row.required(
    tx.one<Plan>("select topics, families_per_day, time_limit_ms from {classroom.class()}")
  )
}

data InForce { families: List<List<Int>>, families_per_day: PerDay?, time_limit_ms: Int }
InForce is Json { writes_null = true }

fn describe(plan: Plan) -> InForce {
  InForce {
    families: plan.families().map(Family.numbers),
    families_per_day: plan.families_per_day,
    time_limit_ms: plan.time_limit_ms,
  }
}

// A statement can't be sent an optional list, so it turns an empty one back into null.
fn or_empty(chosen: Topics?) -> List<Topic> {
  if chosen is some(listed) { listed } else { [] }
}

// A class's time limit is changed along with its name, and not here.
data ClassChoices is Json { topics: Topics?, families_per_day: PerDay? }

data ClassReply { topics: Topics?, families_per_day: PerDay?, in_force: InForce }
ClassReply is Json { writes_null = true }

fn show_class_plan(teacher: Teacher, edit tx: Tx) -> ClassReply {
  saved = class_plan(edit tx, teacher.classroom)
  ClassReply {
    topics: saved.topics,
    families_per_day: saved.families_per_day,
    in_force: describe(saved),
  }
}

fn set_class_plan(teacher: Teacher, edit tx: Tx, new: ClassChoices) -> ClassReply {
  class = teacher.lock_class(edit tx).class()
  tx.must_change("""
    update {class}
    set topics = nullif({or_empty(new.topics)}::text[], '\{}'),
      families_per_day = {new.families_per_day}
    """)
  show_class_plan(teacher, edit tx)
}

data StudentReply is Json { saved: Flat<OwnPlan>, in_force: InForce }

fn show_student_plan(teacher: Teacher, edit tx: Tx, id: Int) -> StudentReply {
  saved = teacher.classroom.student(edit tx, id).own_plan
  StudentReply {
    saved: Flat(saved),
    in_force: describe(saved.in_force(class_plan(edit tx, teacher.classroom))),
  }
}

fn set_student_plan(teacher: Teacher, edit tx: Tx, id: Int, new: OwnPlan) -> StudentReply {
  students = teacher.lock_class(edit tx).students()
  tx.must_change("""
    update {students}
    set topics = nullif({or_empty(new.topics)}::text[], '\{}'),
      families_per_day = {new.families_per_day}, time_limit_ms = {new.time_limit_ms}
    where id = {id}
    """)
  show_student_plan(teacher, edit tx, id)
}

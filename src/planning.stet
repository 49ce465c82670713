// Teachers plan their students' drills.
import json { Json }
import server/db { Tx }
import server/http
import server/row
import server/verbs { Verbs }
import ./access { Classroom, Teacher }
import ./facts { Family }
import ./plan { PerDay, Plan }
import ./topics { Topic, Topics }

pub fn add_routes(edit router: http.Router<Text>) {
  router.query("GET /classes/:class_id/plan", show_class_plan)
  router.change("PUT /classes/:class_id/plan", set_class_plan)
}

pub fn class_plan(edit tx: Tx, classroom: Classroom) -> Plan {
  row.required(
    tx.one<Plan>("select topics, families_per_day, time_limit_ms from {classroom.class()}")
  )
}

data InForce { families: List<List<Int>>, families_per_day: PerDay?, time_limit_ms: Int }
InForce is Json { writes_null = true }

fn in_force(plan: Plan) -> InForce {
  InForce {
    families: plan.families().map(Family.numbers),
    families_per_day: plan.families_per_day,
    time_limit_ms: plan.time_limit_ms,
  }
}

// A statement can't be sent an optional list, so it turns an empty one back into null.
fn or_empty(chosen: Topics?) -> List<Topic> {
  if chosen is some(listed) { listed } else { [] }
}

// A class's time limit is changed along with its name, and not here.
data ClassChoices is Json { topics: Topics?, families_per_day: PerDay? }

data ClassReply { topics: Topics?, families_per_day: PerDay?, in_force: InForce }
ClassReply is Json { writes_null = true }

fn show_class_plan(teacher: Teacher, edit tx: Tx) -> ClassReply {
  saved = class_plan(edit tx, teacher.classroom)
  ClassReply {
    topics: saved.topics,
    families_per_day: saved.families_per_day,
    in_force: in_force(saved),
  }
}

fn set_class_plan(teacher: Teacher, edit tx: Tx, new: ClassChoices) -> ClassReply {
  class = teacher.lock_class(edit tx).class()
  tx.must_change("""
    update {class}
    set topics = nullif({or_empty(new.topics)}::text[], '\{}'),
      families_per_day = {new.families_per_day}
    """)
  show_class_plan(teacher, edit tx)
}

// Tablets ask which facts a student should see next.
import json { Json }
import server/db
import server/http { SignedIn }
import server/verbs { Verbs }
import ./access
import ./answers
import ./calendar
import ./cards
import ./daily_number { Places }
import ./drill
import ./facts { Fact }
import ./planning

pub fn add_routes(edit router: http.Router<Text>) {
  router.with(access.for_tablets, group => group.read("GET /students/:student_id/next", show_next))
}

data Questions is Json { family: List<Int>, facts: List<Fact> }
data Next is Json { name: Text, time_limit_ms: Int, items: List<Questions> }

fn show_next(tablet: SignedIn<Text>, student_id: Int) -> Next {
  // The drill is made from this student's plan, with their class's where theirs has no value.
  claim before drill.families_for(_, planned, places, _) {
    any access.Classroom.student(_, _, id) returned found {
      any planning.class_plan(_, _) returned class {
        id == student_id
          and planned == found.own_plan.in_force(class).families()[..]
          and places?.per_day == found.own_plan.in_force(class).families_per_day
      }
    }
  }

  classroom = access.classroom_of(tablet)
  today = calendar.today()
  db.snapshot(tx => {
    student = classroom.student(edit tx, student_id)
    known = cards.load(edit tx, student)
    plan = student.own_plan.in_force(planning.class_plan(edit tx, classroom))
    places = plan.families_per_day.map(per_day => {
      Places { per_day, used_by: answers.families_answered(edit tx, student, today) }
    })

    items = drill.families_for(known, plan.families(), places, today).map(family => {
      Questions { family: family.numbers(), facts: drill.facts_for(known, family, today) }
    })

    Next { name: student.name, time_limit_ms: plan.time_limit_ms, items }
  })
}

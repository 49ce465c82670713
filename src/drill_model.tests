// Compares the server with a slow model of the drill, which is written from the rules in NOTES.md
// and shares no code with topics.stet, plan.stet, drill.stet or daily_number.stet.
import json
import time { Date }
import server/scenarios { move_clock }
import ./facts { Family }
import ./main { with_server }
import ./progress { Answer, Outcome, Progress }
import ./testing/in_memory { fact }
import ./testing/school { Desk, drilled, fact_by_fact, new_room, plan_class, plan_student, post }

with scenarios

// They overlap, and aren't in the usual order.
table Lesson | words: Str | sums: Str {
  one_fact   | "2-1"      | "1+1"
  make_3     | "make 3"   | "0+3 1+2"
  within_2   | "within 2" | "0+0 0+1 0+2 1+1"
  doubles    | "doubles"  | "0+0 1+1 2+2 3+3 4+4 5+5 6+6 7+7 8+8 9+9 10+10"
}

type Few = Int where 1 <= it <= 4
type Asked = Int where 0 <= it <= 3
type Child = Int where 0 <= it <= 1

data Chosen { lessons: [Lesson; 2]?, per_day: Few? }

type Step =
  | set_class(Chosen)
  | set_own(Child, Chosen, Bool)  // With true, they have 6 seconds to answer.
  | follow_drill(Child, Outcome)
  | answer_one(Child, Asked, Outcome)
  | next_day

data Pupil {
  desk: Desk,
  chosen: Chosen = Chosen { lessons: none, per_day: none },
  limit_ms: Int? = none,
  known: Progress = Progress {},
  answered_today: List<Family> = [],
}

fn Chosen.body(self, limit_ms: Int? = none) -> Text {
  var body = json.object().put("families_per_day", @per_day)
  if @lessons is some(listed) {
    body = body.put("topics", listed.map(lesson => lesson.words))
  }

  if limit_ms is some(limit) { body = body.put("time_limit_ms", limit) }
  body.finish()
}

fn Pupil.planned(self, class: Chosen) -> List<Family> {
  lessons = (@chosen.lessons else class.lessons) else return facts.families
  var planned = List<Family>()
  for lesson in lessons {
    for sum in lesson.sums.words() { _ = planned.push_unique(fact(sum).family()) }
  }

  planned
}

fn Pupil.drill(self, class: Chosen, today: Int) -> List<Family> {
  planned = @planned(class)
  var drill = List<Family>()
  for is_shaky in [true, false] {
    for day in today - 30..=today {
      drill.append(planned.filter(family => {
        @known.is_shaky(family) == is_shaky and @known.next_review(family) == day
      }))
    }
  }

  shaky = planned.count(family => @known.is_shaky(family))
  drill.extend(
    planned.filter(family => not @known.has_started(family)).first_items(max(5 - shaky, 0))
  )

  per_day = (@chosen.per_day else class.per_day) else return drill
  others = drill.filter(family => not @answered_today.has(family))
  var fitting = copy others.first_items(max(per_day - @answered_today.size, 0))
  if planned.all(family => @known.has_mastered_family(family) or not @known.has_started(family))
      and drill.first_where(family => not @known.has_started(family)) is some(first_new)
      and not fitting.has(first_new)
      and fitting.last() is some(review)
      and not @known.is_shaky(review) {
    fitting[fitting.size - 1] = first_new
  }

  drill.filter(family => @answered_today.has(family) or fitting.has(family))
}

// A slow answer takes 4 seconds, which is quick for a student who has 6.
fn Pupil.answer(edit self, step: Int, asked: facts.Fact, outcome: Outcome, day: Int) {
  given = if outcome is :wrong { 99 } else { Int(asked.solution()) }
  took_ms = if outcome is :slow { 4000 } else { 900 }
  answer = Answer { fact: asked, given, took_ms, limit_ms: @limit_ms else 3000, day }
  reply = post(@desk, "{step} {asked}", "{asked}", given, took_ms)
  expect reply.text_at("outcome") == answer.outcome().name
  @known = @known.after(answer)
  _ = @answered_today.push_unique(asked.family())
}

// Max starts with five families mastered and due, since 14 steps are too few to get there.
fn Pupil.master_five(edit self, edit today: Int) {
  for day in 0..5 {
    if day < 3 {
      for sum in ["0+0", "0+1", "0+2", "1+1", "2+2"] {
        for asked in fact(sum).family().facts() { @answer(-1 - day, asked, :quick, today) }
      }
    }

    move_clock(24h)
    today += 1
  }

  @answered_today.clear()
}

test "drills follow the plans, and plans leave progress alone" (
  first_per_day: Few?,
  steps: [Step; 14],
) {
  set_time_limit(5m)
  with_server(() => {
    room = new_room()
    var pupils = [Pupil { desk: room.max }, Pupil { desk: room.zoe }]
    var class = Chosen { lessons: none, per_day: first_per_day }
    _ = plan_class(room.class, class.body())
    var today = Int((Date.of(2027, 3, 1) else panic("it's a date")).day_number())
    pupils[0].master_five(edit today)
    for n, step in steps {
      before = pupils.map(pupil => fact_by_fact(pupil.desk))
      match step {
        :set_class(chosen) => {
          _ = plan_class(room.class, chosen.body())
          class = chosen
        }
        :set_own(child, chosen, has_longer) => {
          edit pupil = pupils[child]
          pupil.chosen = chosen
          pupil.limit_ms = if has_longer { 6000 } else { none }
          _ = plan_student(pupil.desk, chosen.body(pupil.limit_ms))
        }
        :follow_drill(child, outcome) => {
          if pupils[child].drill(class, today).first() is some(family) {
            for asked in family.facts() { pupils[child].answer(n, asked, outcome, today) }
          }
        }
        :answer_one(child, asked, outcome) =>
          pupils[child].answer(n, fact(["0+0", "1+1", "3-1", "9+8"][asked]), outcome, today)
        :next_day => {
          move_clock(24h)
          today += 1
          for edit pupil in pupils { pupil.answered_today.clear() }
        }
      }

      if step is :set_class(_) | :set_own(_, _, _) {
        expect pupils.map(pupil => fact_by_fact(pupil.desk)) == before
      }

      for pupil in pupils {
        expected = pupil.drill(class, today).map(family => json.encode(family.numbers()))
        expect drilled(pupil.desk) == expected.join(" ")
      }
    }
  })
}

// The proofs stop at the statements, so these send cards through Postgres and back.
import json
import server/scenarios { move_clock }
import ./drill
import ./main { with_server }
import ./progress { Outcome }
import ./testing/in_memory { answer_to, fact }
import ./testing/school { Desk, new_desk, new_student, post }

with scenarios

test "the gaps between reviews keep doubling from one request to the next" {
  with_server(() => {
    desk = new_desk("ann")
    var reviews = List<Text>()
    for n, days_later in [0, 2, 4, 8, 16, 32, 64] {
      move_clock(24h * days_later)
      _ = post(desk, "sum {n}", "4+4", 8)
      reviews.push(post(desk, "difference {n}", "8-4", 4).text_at("next_review"))
    }

    expect reviews.join(" ")
      == "2027-03-03 2027-03-07 2027-03-15 2027-03-31 2027-05-02 2027-07-05 2027-09-07"
  })
}

type Child = zoe | max
type Pause = Int where 0 <= it <= 5
type Asked = Int where 0 <= it <= 2
data Turn { after_days: Pause, child: Child, asked: Asked, outcome: Outcome }

// What the server should send for `GET /students/:id/next`.
fn drill_json(known: Progress, today: Int) -> Text {
  items = drill.families_for(known, facts.families, none, today).map(family => {
    json.object()
      .put("family", family.numbers())
      .put("facts", drill.facts_for(known, family, today))
      .finish()
  })

  "[{items.join(",")}]"
}

test "two classmates' saved progress is what their own answers give in memory" (turns: [Turn; 12]) {
  set_time_limit(5m)
  with_server(() => {
    zoes = new_desk("ann")
    desks = [copy zoes, Desk { ..copy zoes, student_id: new_student(zoes.class, "Max") }]
    var models = [Progress {}, Progress {}]
    var today = Int((Date.of(2027, 3, 1) else panic("it's a date")).day_number())
    for n, turn in turns {
      move_clock(24h * turn.after_days)
      today += turn.after_days
      answer = answer_to(fact(["4+4", "8-4", "3+5"][turn.asked]), turn.outcome, today)
      given = answer.given else panic("it isn't a pass")
      reply = post(desks[Int(turn.child)], "{n}", "{answer.fact}", given, answer.took_ms)

      edit model = models[Int(turn.child)]
      model = model.after(answer)
      expect reply.text_at("outcome") == turn.outcome.name
      expect reply.json_at("is_mastered") == "{model.has_mastered(answer.fact)}"
      expect Date.parse(reply.text_at("next_review"))
        == model.next_review(answer.fact.family()).map(date_of)

      for at, desk in desks {
        next = desk.tablet.get("/students/{desk.student_id}/next")
        expect next.json_at("items") == drill_json(models[at], today)
      }
    }
  })
}

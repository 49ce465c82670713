import sql
import tasks
import server/db
import server/scenarios { TestClient, becomes_true, kill, start, wait }
import server/test_db
import ./main { with_server }
import ./testing/scene { race_to_write, run_sql, statuses }
import ./testing/school {
  Desk, add_class, desk_in, fact_by_fact, logged_in, move_to, new_desk, new_room, new_student,
  new_teacher, plan_class, plan_student, post, student_path, try_hand_over,
}

with scenarios

// A statement takes none of a scene's time. So this stands for a history that's too long to go
// through, by keeping every answer out of reach for ten seconds. slow/old_class.py has a real one.
// The calls have to be answered within five.
fn with_answers_held<R: Copy + Owned>(calls: concurrent fn() -> R) -> R {
  (_, outcome) = tasks.all(
    () => with db.Pool = db.new_pool(), db.Db = test_db.of_scene() {
      db.transaction_no_retry(tx => {
        _ = tx.execute_and_count(db.unchecked("lock table answer"))
        for _ in 0..5 {
          _ = tasks.sleep(2s)
          _ = tx.execute_and_count(db.unchecked("lock table answer"))  // Or it would end as idle.
        }
      })
    },
    () => {
      wait(500ms)
      began = Clock.now()
      answered = calls()
      expect Clock.now() - began < 5s
      answered
    },
  )

  outcome
}

fn saved(query: Sql) -> List<Text> {
  test_db.rows(query).map(row => copy (row[0] else "null")).sorted()
}

test "a student's answers are deleted with them" {
  with_server(() => {
    desk = new_desk("ann")
    _ = post(desk, "a", "3+5", 8)
    expect desk.class.teacher.delete(student_path(desk)).status() == 204
    expect post(desk, "b", "3+5", 8).status() == 404
    expect becomes_true(1m, () => saved("select id from answer").is_empty())
  })
}

test "deleting a class deletes its students' answers and cards, and no others" {
  with_server(() => {
    (anns, bos) = (new_desk("ann"), new_desk("bo"))
    _ = (post(anns, "a", "3+5", 8), post(bos, "a", "4+4", 8))
    expect anns.class.teacher.delete(anns.class.path).status() == 204
    expect becomes_true(1m, () => test_db.rows("select id from student").size == 1)
    expect test_db.rows("select fact from answer") == [["4+4"]]
    expect test_db.rows("select fact from card order by fact") == [["4+4"], ["8-4"]]
  })
}

test "a class's new teacher can delete it or a student, whose plans go at once and rows later" {
  with_server(() => {
    (room, bo) = (new_room(), new_teacher("bo"))
    _ = plan_class(room.class, `{"topics":["doubles"]}`)
    _ = plan_student(room.zoe, `{"time_limit_ms":6000}`)
    _ = plan_student(room.max, `{"families_per_day":3}`)
    expect try_hand_over(logged_in("admin"), room.class.path, bo.id).status() == 200
    for path in [student_path(room.zoe), copy room.class.path] {
      expect bo.client.delete(path).status() == 204
      expect bo.client.get("{path}/plan").status() == 404
    }

    expect becomes_true(1m, () => saved("select id from student").is_empty())
  })
}

test "a class or a student is deleted within 5 seconds, however long their answers take to erase" {
  is_class = each(true, false)
  with_server(() => {
    desk = new_desk("ann")
    _ = post(desk, "a", "3+5", 8)
    path = if is_class { copy desk.class.path } else { student_path(desk) }
    expect with_answers_held(() => desk.class.teacher.delete(path)).status() == 204
  })
}

test "a deleted class stays gone after a kill, and a student who moved out loses nothing" {
  set_time_limit(5m)
  with_server(() => {
    (admin, ann, bos) = (logged_in("admin"), new_teacher("ann"), new_desk("bo"))
    zoe = desk_in(add_class("ann", ann.client))
    max = Desk { ..copy zoe, student_id: new_student(zoe.class, "Max") }
    moved = Desk { ..copy bos, student_id: max.student_id }
    _ = (post(zoe, "Zoe's", "3+5", 8), post(max, "Max's", "3+5", 7))
    before = fact_by_fact(max)
    expect admin.patch(student_path(max), move_to(bos.class)).status() == 200
    with_answers_held(() => {
      expect ann.client.delete(zoe.class.path).status() == 204
      expect admin.delete("/teachers/{ann.id}").status() == 204
      kill()
    })

    expect saved("select id from answer") == ["Max's", "Zoe's"]
    start([])
    expect admin.get("{zoe.class.path}/students").status() == 404
    expect admin.get("{student_path(zoe)}/progress").status() == 404
    expect becomes_true(1m, () => saved("select id from answer") == ["Max's"])
    expect fact_by_fact(moved) == before
  })
}

test "a class is erased if it's deleted, and is otherwise whole, whatever fails" {
  set_time_limit(5m)
  with_server(() => {
    desk = new_desk("ann")
    _ = post(desk, "a", "3+5", 8)
    deleted = simulate(() => desk.class.teacher.delete(desk.class.path))
    expect becomes_true(2m, () => desk.class.teacher.get("/classes").end is :status(200))
    if desk.class.teacher.get("/classes").int_at("items.size") == 0 {
      expect becomes_true(2m, () => saved("select id from student").is_empty())
      expect saved("select id from answer").is_empty()
    } else {
      expect deleted.end is not :status(204)
      expect post(desk, "b", "3+5", 8).status() == 200
      expect saved("select id from answer") == ["a", "b"]
    }
  })
}

test "an answer that meets its student's deletion is erased with the rest, or refused" {
  with_server(() => {
    desk = new_desk("ann")
    replies = race_to_write("answer", i => {
      wait(300ms * i)
      if i == 1 {
        desk.class.teacher.delete(student_path(desk))
      } else {
        post(desk, "{i}", "3+5", 8)
      }
    })

    expect statuses(replies) == [200, 204, 404]
    expect becomes_true(1m, () => saved("select id from answer").is_empty())
  })
}

test "a history of many days is erased" {
  with_server(() => {
    desk = new_desk("ann")
    run_sql("""
      insert into answer
      select 1, n::text, '0+0', 0, 900, 3000, date '2027-03-01' - n % 20
      from generate_series(1, 100) n
      """)
    expect desk.class.teacher.delete(student_path(desk)).status() == 204
    expect becomes_true(1m, () => saved("select count(*) from answer") == ["0"])
  })
}

type Step = answer | move | delete_student | delete_class
type Child = Int where 0 <= it <= 2
type ClassIndex = Int where 0 <= it <= 1

// `class` is none once they've been deleted.
data Pupil { id: Int, class: ClassIndex?, answer_ids: List<Text> = [] }

// Two teachers' classes. The admin makes the changes, and each desk is there for its tablet.
data Model { admin: TestClient, desks: List<Desk>, is_deleted: List<Bool>, pupils: List<Pupil> }

fn new_model() -> Model {
  desks: List<Desk> = [new_desk("ann"), new_desk("bo")]
  pupils: List<Pupil> = [
    Pupil { id: desks[0].student_id, class: 0 },
    Pupil { id: desks[1].student_id, class: 1 },
    Pupil { id: new_student(desks[0].class, "Zoe"), class: 0 },
  ]
  var model = Model { admin: logged_in("admin"), desks, is_deleted: [false, false], pupils }
  for child in 0..=2 { model.answer(child, "first") }
  model
}

fn Model.desk(self, pupil: Pupil, class: ClassIndex) -> Desk {
  Desk { ..copy @desks[class], student_id: pupil.id }
}

fn Model.answer(edit self, child: Child, id: Str) {
  class = @pupils[child].class else return
  expect post(@desk(@pupils[child], class), id, "3+5", 8).status() == 200
  @pupils[child].answer_ids.push(id)
}

fn Model.change(edit self, step: Step, child: Child, class: ClassIndex) {
  own = @pupils[child].class
  address = student_path(@desk(@pupils[child], own else class))
  match step {
    :answer => panic("that's a tablet's step")
    :move => {
      can_move = own is not none and not @is_deleted[class]
      moved = @admin.patch(address, move_to(@desks[class].class))
      expect moved.status() == if can_move { 200 } else { 404 }
      if can_move { @pupils[child].class = class }
    }
    :delete_student => {
      expect @admin.delete(address).status() == if own is none { 404 } else { 204 }
      @pupils[child].class = none
    }
    :delete_class => {
      deleted = @admin.delete(@desks[class].class.path)
      expect deleted.status() == if @is_deleted[class] { 404 } else { 204 }
      @is_deleted[class] = true
      for edit pupil in @pupils {
        if pupil.class == class { pupil.class = none }
      }
    }
  }
}

// Each class lists and reaches just its own students, and one that's deleted has none.
fn Model.expect_reach(self) {
  expect @admin.get("/classes").int_at("items.size") == @is_deleted.count(is_gone => not is_gone)
  for class in 0..=1 {
    (path, tablet) = (@desks[class].class.path, @desks[class].tablet)
    lists = [@admin.get("{path}/students"), @admin.get("{path}/progress"), tablet.get("/students")]
    if @is_deleted[class] {
      expect statuses(lists) == [404, 404, 401]
      continue
    }

    size = @pupils.count(pupil => pupil.class == class)
    expect lists.all(list => list.int_at("items.size") == size)
    for pupil in @pupils.filter(pupil => pupil.class != class) {
      desk = @desk(pupil, class)
      for refused in [
        @admin.get("{student_path(desk)}/progress"),
        @admin.put("{student_path(desk)}/plan", "\{}"),
        tablet.get("/students/{pupil.id}/next"),
        post(desk, "first", "3+5", 8),
      ] {
        expect refused.status() == 404
      }
    }
  }
}

// The database has all that belongs to the students who are left, and nothing of the others.
fn Model.is_erased(self) -> Bool {
  left = @pupils.filter(pupil => pupil.class is not none)
  ids = left.map(pupil => "{pupil.id}")
  answers = left.flat_map(pupil => pupil.answer_ids.map(id => "{pupil.id} {id}"))
  saved("select student_id || ' ' || id from answer") == answers.sorted()
    and saved("select distinct student_id from card") == ids
    and saved("select id from student") == ids
}

// With true, the server is killed before it can have erased anything for that step.
test "no change waits for a history, and in the end just the deleted students' answers are gone" (
  steps: [(Step, Child, ClassIndex, Bool); 5],
) {
  set_time_limit(10m)
  with_server(() => {
    var model = new_model()
    for n, (step, child, class, is_killed) in steps {
      if step is :answer {
        model.answer(child, "{n}")
        continue
      }

      model = with_answers_held(() => {
        var changed = copy model
        changed.change(step, child, class)
        changed.expect_reach()
        if is_killed { kill() }
        changed
      })

      if is_killed { start([]) }
    }

    expect becomes_true(2m, () => model.is_erased())
    model.expect_reach()
  })
}

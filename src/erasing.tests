import tasks
import server/db
import server/scenarios { Reply, wait }
import server/test_db
import ./answers { new_desk, post }
import ./main { with_server }
import ./planning { student_path }

with scenarios

// A statement takes none of a scene's time. So this stands for a history that's too long to go
// through, by keeping every answer out of reach for ten seconds. slow/old_class.py has a real one.
fn with_answers_held(call: concurrent fn() -> Reply) -> Reply {
  (_, reply) = tasks.all(
    () => with db.Pool = db.new_pool(), db.Db = test_db.of_scene() {
      db.transaction_no_retry(tx => {
        _ = tx.execute_and_count(db.unchecked("lock table answer"))
        for _ in 0..5 {
          _ = tasks.sleep(2s)
          _ = tx.execute_and_count(db.unchecked("lock table answer"))  // Or it would end as idle.
        }
      })
    },
    () => {
      wait(500ms)
      began = Clock.now()
      answered = call()
      expect Clock.now() - began < 5s
      answered
    },
  )

  reply
}

test "a class or a student is deleted within 5 seconds, however long their answers take to erase" {
  is_class = each(true, false)
  with_server(() => {
    desk = new_desk("ann")
    _ = post(desk, "a", "3+5", 8)
    path = if is_class { copy desk.class.path } else { student_path(desk) }
    expect with_answers_held(() => desk.class.teacher.delete(path)).status() == 204
  })
}

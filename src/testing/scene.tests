// Helpers that reach past the routes, to a scene's clock and database. Its clock starts on Monday
// 2027-03-01 at 09:00 UTC, which is 04:00 at the school in New York.
import sql
import tasks
import time
import server/db
import server/scenarios { Reply, kill, start, wait }
import server/test_db

with scenarios

// Sends a statement to the scene's database, behind the server's back.
pub fn run_sql(statement: Sql) {
  with db.Pool = db.new_pool(), db.Db = test_db.of_scene() {
    db.transaction(tx => tx.execute(db.unchecked(statement)))
  }
}

// Makes three calls at once, while a table can be read but not written. So unless a lock makes them
// take turns, all three have done their reading before any of them writes. A search through the
// orders of the server's tasks seldom gets there.
pub fn race_to_write(table_name: Sql, call: concurrent fn(Int) -> Reply) -> List<Reply> {
  (_, replies) = tasks.all(
    () => with db.Pool = db.new_pool(), db.Db = test_db.of_scene() {
      db.transaction_no_retry(tx => {
        _ = tx.execute_and_count(db.unchecked("lock table {table_name} in share mode"))
        tasks.sleep(2s)
      })
    },
    () => {
      wait(500ms)
      tasks.map_index(3, call)
    },
  )

  replies
}

pub fn statuses(replies: [Reply]) -> List<Int> { replies.map(reply => Int(reply.status())) }

// Of three calls for the last place, one got it and the others were refused with `code`.
pub fn expect_one_winner(replies: [Reply], status: Int, code: Str) {
  expect statuses(replies).sorted() == [status, 409, 409]
  expect replies.count(reply => reply.contains(code)) == 2
}

// Time passes quickest while the server is off.
pub fn skip_to(moment: Str) {
  kill()
  wait((time.parse(moment) else panic("a test misspelled a time")) - Clock.now())
  start([])
}

pub fn saved_progress() -> List<List<Text?>> {
  test_db.rows("select * from answer order by student_id, id")
    + test_db.rows("select * from card order by student_id, fact")
}

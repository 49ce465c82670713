// Runs the real server beside an empty database, on a simulated network and clock.
import sql
import tasks
import server/db { Schema }
import server/scenarios { Reply, wait }
import server/test_db

const test_settings: [Str] = [
  "SCHOOL_TIME_ZONE=America/New_York",
  "ADMIN_NAME=admin",
  "ADMIN_PASSWORD=admin's password",
]

pub fn with_server(scene: fn()) {
  test_db.run(main, database.Migrations.steps, settings: test_settings, scene)
}

// The server starts on rows that were saved by a build which had only the first migrations.
pub fn with_old_rows(migration_count: Size, inserts: [Sql], scene: fn()) {
  steps = database.Migrations.steps[..migration_count]
  test_db.run(main, steps, settings: test_settings, inserts: inserts, scene)
}

// Sends a statement to the scene's database, behind the server's back.
pub fn run_sql(statement: Sql) {
  with db.Pool = db.new_pool(), db.Db = test_db.of_scene() {
    db.transaction(tx => tx.execute(db.unchecked(statement)))
  }
}

// Makes three calls at once, while a table can be read but not written. So unless a lock makes them
// take turns, all three have done their reading before any of them writes. A search through the
// orders of the server's tasks seldom gets there.
pub fn race_to_write(table_name: Sql, call: concurrent fn(Int) -> Reply) -> List<Reply> {
  (_, replies) = tasks.all(
    () => with db.Pool = db.new_pool(), db.Db = test_db.of_scene() {
      db.transaction_no_retry(tx => {
        _ = tx.execute_and_count(db.unchecked("lock table {table_name} in share mode"))
        tasks.sleep(2s)
      })
    },
    () => {
      wait(500ms)
      tasks.map_index(3, call)
    },
  )

  replies
}

// Of three calls for the last place, one got it and the others were refused with `code`.
pub fn expect_one_winner(replies: [Reply], status: Int, code: Str) {
  expect replies.map(reply => Int(reply.status())).sorted() == [status, 409, 409]
  expect replies.count(reply => reply.contains(code)) == 2
}

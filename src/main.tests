// Runs the real server beside an empty database, on a simulated network and clock. Only this file
// can reach `main`. The tests' other helpers are in testing/.
import sql
import server/db { Schema }
import server/test_db

const test_settings: [Str] = [
  "SCHOOL_TIME_ZONE=America/New_York",
  "ADMIN_NAME=admin",
  "ADMIN_PASSWORD=admin's password",
]

pub fn with_server(scene: fn()) {
  test_db.run(main, database.Migrations.steps, settings: test_settings, scene)
}

// The server starts on rows that were saved by a build which had only the first migrations.
pub fn with_old_rows(migration_count: Size, inserts: [Sql], scene: fn()) {
  steps = database.Migrations.steps[..migration_count]
  test_db.run(main, steps, settings: test_settings, inserts: inserts, scene)
}

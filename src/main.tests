// Runs the real server beside an empty database, on a simulated network and clock. Only this file
// can reach `main`. The tests' other helpers are in testing/.
import sql
import server/db { Schema }
import server/scenarios { anonymous, set_peer }
import server/test_db

const test_settings: [Str] = [
  "SCHOOL_TIME_ZONE=America/New_York",
  "ADMIN_NAME=admin",
  "ADMIN_PASSWORD=admin's password",
]

pub fn with_server(scene: fn()) {
  test_db.run(main, database.Migrations.steps, settings: test_settings, scene)
}

// Each had only the first of today's migrations. The comments name the first that it lacked.
pub table OldBuild             | migration_count: Size {
  before_hand_overs_ended_keys | 11  // create_teacher_key
  before_plans                 | 14  // add_class_plan
}

// The server starts on rows that were saved by an older build.
pub fn with_old_rows(build: OldBuild, inserts: [Sql], scene: fn()) {
  steps = database.Migrations.steps[..build.migration_count]
  test_db.run(main, steps, settings: test_settings, inserts: inserts, scene)
}

test "the health check needs no token, and doesn't look at the database" with scenarios {
  with_server(() => {
    expect anonymous().get("/healthz").status() == 200
    set_peer("sql", :down)
    expect anonymous().get("/healthz").status() == 200
  })
}

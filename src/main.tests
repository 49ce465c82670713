// Runs the real server beside an empty database, on a simulated network and clock.
import server/db { Schema }
import server/test_db

pub fn with_server(scene: fn()) {
  settings: [Str] = [
    "SCHOOL_TIME_ZONE=America/New_York",
    "ADMIN_NAME=admin",
    "ADMIN_PASSWORD=admin's password",
  ]
  test_db.run(main, database.Migrations.steps, settings: settings, scene)
}

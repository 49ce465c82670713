// Drills a school's students on addition and subtraction facts. NOTES.md lists the rules that must
// always hold, database.stet has the tables, and access.stet says who may reach which rows.

import cores
import settings
import system
import server/config
import server/db { Db }
import server/http
import server/members
import server/session
import server/session_sql
import ./access
import ./answers
import ./calendar
import ./classes
import ./database
import ./questions
import ./reports
import ./students
import ./tablets
import ./teachers

fn add_routes(edit router: http.Router<Text>) {
  teachers.add_routes(edit router)
  classes.add_routes(edit router)
  students.add_routes(edit router)
  tablets.add_routes(edit router)
  questions.add_routes(edit router)
  answers.add_routes(edit router)
  reports.add_routes(edit router)
  router.health("/healthz", () => true)
}

fn main() {
  system.private_file_modes()
  host = settings.host("HOST") else "127.0.0.1"
  port = settings.port("PORT") else 8080
  school_zone = calendar.zone_from_settings()
  http_config = http.Config { max_body: 65_536, staff_role: access.admin_role }

  // Check the settings first, since a migration can't be undone.
  http_config.validate(host)

  // A class's tablets all write neighboring rows, so serializable transactions would mostly be run
  // again. Instead, a handler that reads and then writes first locks its student, class or teacher.
  var opened = db.open_from_settings(db.all_read_committed())
  opened.migrate<database.Migrations>()
  with Db = opened {
    members.add_admin_from_env("ADMIN_NAME", "ADMIN_PASSWORD", database.accounts, access.admin_role)
  }

  session.bearer_only()
  cores.each(config.core_count(port), _ => {
    with Db = opened,
        session.Sessions = session_sql.in_db(),
        settings.Given = settings.give(school_zone) {
      http.serve(host, port, http_config, access.sign_in, http.json_errors, add_routes)
    }
  })
}

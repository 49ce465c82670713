// Drills a school's students on addition and subtraction facts. NOTES.md lists the rules that must
// always hold, database.stet has the tables, and access.stet says who may reach which rows.
// mastery_rule.stet and shaky_rule.stet hold only proofs, and are imported so that a release has
// them.

import cores
import settings
import system
import server/config
import server/db { Db }
import server/http
import server/members
import server/session
import server/session_sql
import ./access
import ./admin
import ./answers
import ./calendar
import ./cards
import ./classes
import ./database
import ./erasing
import ./mastery_rule
import ./planning
import ./questions
import ./reports
import ./shaky_rule
import ./students
import ./tablets
import ./teachers

// An answer is saved only for a student who was looked up in the class of a tablet's key.
claim before answers.add_answer(_, student, _, _) inside db.change {
  any access.lock_classroom_of(_, _) returned own {
    any access.Classroom.lock_student(classroom, _, _) returned locked {
      classroom == own and locked == student
    }
  }
}

// It's saved only if its id was looked for under the student's lock, and wasn't found.
claim before answers.add_answer(_, student, id, _) inside db.change {
  last answers.find_answer(_, student, id) returned none
}

// Cards are replaced only for a student whose answer was just saved.
claim before cards.save_family(_, student, _, _) inside db.change {
  answers.add_answer(_, student, _, _) returned _ and cards.load(_, student.student) returned _
}

// A student is moved only between two classes that the caller has just locked, and only if the new
// one was then found to have room.
claim before access.Managing.send_student(from, _, _, to) inside db.change {
  any access.Teacher.lock_class_and(_, _, _) returned locked {
    locked == (from, to) and students.check_room(_, to) returned _
  }
}

// No other code gets a table of answers or cards that it could write to.
claim never uses access.Answering.answers except [answers.add_answer, answers.find_answer]
claim never uses access.Answering.cards except [cards.save_family]

// No other code takes a student out of their class, since that could leave them unerased.
claim never uses access.Managing.drop_student except [erasing.delete_student]
claim never uses access.Managing.drop_all_students except [erasing.delete_all_students]

fn add_routes(edit router: http.Router<Text>) {
  teachers.add_routes(edit router)
  classes.add_routes(edit router)
  students.add_routes(edit router)
  tablets.add_routes(edit router)
  planning.add_routes(edit router)
  questions.add_routes(edit router)
  answers.add_routes(edit router)
  reports.add_routes(edit router)
  router.background(erasing.run)
  router.health("/healthz", () => true)
}

fn main() -> u8 {
  system.private_file_modes()
  match Env.args() {
    [] => serve()
    ["reset-admin"] => admin.reset()
    else => {
      Log.line("give no arguments to serve, or just reset-admin")
      return 2
    }
  }

  0
}

fn serve() {
  host = settings.host("HOST") else "127.0.0.1"
  port = settings.port("PORT") else 8080
  school_zone = calendar.zone_from_settings()
  http_config = http.Config { max_body: 65_536, staff_role: access.admin_role }

  // Check the settings first, since a migration can't be undone.
  http_config.validate(host)

  // A class's tablets all write neighboring rows, so serializable transactions would mostly be run
  // again. Instead, a handler that reads and then writes first locks its student, class or teacher.
  var opened = db.open_from_settings(db.all_read_committed())
  opened.migrate<database.Migrations>()
  with Db = opened {
    members.add_admin_from_env("ADMIN_NAME", "ADMIN_PASSWORD", database.accounts, access.admin_role)
  }

  session.bearer_only()
  cores.each(config.core_count(port), _ => {
    with Db = opened,
        session.Sessions = session_sql.in_db(),
        settings.Given = settings.give(school_zone) {
      http.serve(host, port, http_config, access.sign_in, http.json_errors, add_routes)
    }
  })
}

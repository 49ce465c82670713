// Erases deleted students in the background. Their answers can run to millions, which is too many
// for a request, or for one transaction.
import json { Json }
import server/db { Tx }
import server/jobs
import server/jobs_sql
import ./access { Managing }

// The ids of students who were deleted together.
data Deleted { ids: List<Int> }
Deleted is Json { is_saved = true }

data Erasures {}

Erasures is jobs_sql.Queue<Text> {
  name = "erasures"
  Value = Deleted
}

// No route reaches the student once this commits. It fails with 404 if they aren't in the class.
pub fn delete_student(edit tx: Tx, class: Managing, id: Int) {
  class.drop_student(edit tx, id)
  erase_later(edit tx, [id])
}

pub fn delete_all_students(edit tx: Tx, class: Managing) {
  ids = class.drop_all_students(edit tx)
  if not ids.is_empty() { erase_later(edit tx, ids) }
}

fn erase_later(edit tx: Tx, take ids: List<Int>) {
  Erasures {}.add(edit tx, "school", Deleted { ids })
}

// One at a time, which leaves the database's other connections for answers. A server starts its own
// jobs at once, so the lease and the poll only say how soon it takes up one that a crash left.
pub fn run() {
  options = jobs.Options { give_up: :not_ever, max_concurrent: 1, lease: 10s, poll_interval: 5s }
  Erasures {}.run_calls(:exact, (_: Text, job: jobs.Job<Deleted>) => erase(job.value.ids), options)
}

// Classmates' answers are mixed together on the disk, in the order that they arrived. Going day by
// day writes each page once, where going student by student would write it once for each of them.
fn erase(ids: [Int]) {
  var erased = 0
  for id in ids { erased += erase_oldest_day(id) }
  if erased > 0 { fail jobs.again_in(0s) }

  // Their cards go with them.
  for id in ids {
    _ = db.execute("delete from {access.deleted_students()} where id = {id}")
  }
}

// Returns how many answers it had, which is at most the daily limit.
fn erase_oldest_day(id: Int) -> Int {
  answers = access.answers_of_deleted_student(id)
  db.execute("delete from {answers} where day = (select day from {answers} order by day limit 1)")
}

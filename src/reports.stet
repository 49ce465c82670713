// Teachers see their students' progress.
import csv
import json { Json }
import time { Date }
import server/db { Tx }
import server/http
import server/sheets
import server/verbs { Verbs }
import ./access { Teacher }
import ./calendar { date_of }
import ./cards
import ./facts { Fact, Family }
import ./planning
import ./progress { Progress }
import ./students { Student }

pub fn add_routes(edit router: http.Router<Text>) {
  router.query("GET /classes/:class_id/students/:id/progress", show_student)

  // On a route with a time limit of its own, the CPU limit is for the work between two statements,
  // and not for the whole class.
  router.with(http.Options { time_limit: 30s }, group => {
    group.query("GET /classes/:class_id/progress", show_class)
    group.query("GET /classes/:class_id/progress.csv", download_class)
  })
}

data Learner { student: Student, known: Progress, planned: Set<Family> }

fn Learner.planned_mastered(self) -> Int {
  @planned.count(family => @known.has_mastered_family(family))
}

// Every student in the class, by name.
fn class_progress(edit tx: Tx, teacher: Teacher) -> List<Learner> {
  class_plan = planning.class_plan(edit tx, teacher.classroom)
  students.roster(edit tx, teacher.classroom).items.map(student => {
    enrolled = teacher.classroom.student(edit tx, student.id.value)
    planned = Set.of(enrolled.own_plan.in_force(class_plan).families())
    Learner { student, known: cards.load(edit tx, enrolled), planned }
  })
}

// A family that's missed after it has been mastered is in both lists.
data Summary is Json {
  id: Int,
  name: Text,
  mastered: List<List<Int>>,
  shaky: List<List<Int>>,
  planned: Int,
  planned_mastered: Int,
}

data ClassReport is Json { items: List<Summary> }

fn show_class(teacher: Teacher, edit tx: Tx) -> ClassReport {
  items = class_progress(edit tx, teacher).map(learner => Summary {
    id: learner.student.id.value,
    name: learner.student.name,
    mastered: facts.families
      .filter(family => learner.known.has_mastered_family(family))
      .map(Family.numbers),
    shaky: facts.families.filter(family => learner.known.is_shaky(family)).map(Family.numbers),
    planned: learner.planned.size,
    planned_mastered: learner.planned_mastered(),
  })

  ClassReport { items }
}

type Only = planned

data Download { only: Only? }
Download is http.Query { null_is_none = false }

// For report cards: a row for each student.
fn download_class(teacher: Teacher, edit tx: Tx, asked: Download) -> http.Response {
  learners = class_progress(edit tx, teacher)
  columns = if asked.only == :planned { planned_columns(learners) } else { all_columns() }

  var sheet = csv.Writer.for_people(',', [:general, :words])
  for column in columns { sheet.write_cell(column.title) }
  sheet.end_row()
  for learner in learners {
    for column in columns { sheet.write_cell(column.cell(learner)) }
    sheet.end_row()
  }

  sheets.download("class-{teacher.classroom.id}-progress.csv", sheet)
}

data Column { title: Text, cell: fn(Learner) -> Text }

fn all_columns() -> List<Column> {
  first_columns()
    + facts.families.map(family => Column { title: "{family}", cell: standing(_, family) })
}

// Only the families that are in someone's plan have a column.
fn planned_columns(learners: [Learner]) -> List<Column> {
  counts: List<Column> = [
    Column { title: "families planned", cell: families_planned },
    Column { title: "planned families mastered", cell: planned_families_mastered },
  ]
  families = facts.families
    .filter(family => learners.any(learner => learner.planned.has(family)))
    .map(family => Column { title: "{family}", cell: standing_in_plan(_, family) })
  first_columns() + counts + families
}

fn first_columns() -> List<Column> {
  [
    Column { title: "id", cell: student_id },
    Column { title: "student", cell: student_name },
    Column { title: "families mastered", cell: families_mastered },
    Column { title: "facts mastered", cell: facts_mastered },
  ]
}

fn student_id(learner: Learner) -> Text { "{learner.student.id.value}" }
fn student_name(learner: Learner) -> Text { learner.student.name }

fn families_mastered(learner: Learner) -> Text {
  "{facts.families.count(family => learner.known.has_mastered_family(family))}"
}

fn facts_mastered(learner: Learner) -> Text {
  "{learner.known.cards.count((_, card) => card.is_mastered())}"
}

fn families_planned(learner: Learner) -> Text { "{learner.planned.size}" }
fn planned_families_mastered(learner: Learner) -> Text { "{learner.planned_mastered()}" }

// Mastery comes first, so a slip on the day doesn't take it off a report card.
fn standing(learner: Learner, family: Family) -> Text {
  // A report card says that a family is mastered exactly when each of its facts is.
  claim (result == "mastered") == every fact in family.facts() { learner.known.has_mastered(fact) }
  claim result != "not planned"

  if learner.known.has_mastered_family(family) { return "mastered" }
  if learner.known.is_shaky(family) { return "shaky" }
  if learner.known.has_started(family) { "learning" } else { "not started" }
}

fn standing_in_plan(learner: Learner, family: Family) -> Text {
  claim (result == "mastered") == every fact in family.facts() { learner.known.has_mastered(fact) }

  // A plan never hides work that a student has done.
  claim (result == "not planned")
    == (not learner.planned.has(family) and not learner.known.has_started(family))

  if learner.planned.has(family) or learner.known.has_started(family) {
    standing(learner, family)
  } else {
    "not planned"
  }
}

data FactReport { fact: Fact, is_mastered: Bool, quick_days: List<Date>, missed_on: Date? }

data FamilyReport {
  family: List<Int>,
  is_mastered: Bool,
  is_shaky: Bool,
  next_review: Date,
  facts: List<FactReport>,
}

data StudentReport is Json { name: Text, items: List<FamilyReport> }

// The families that the student has started, fact by fact.
fn show_student(teacher: Teacher, edit tx: Tx, id: Int) -> StudentReport {
  student = teacher.classroom.student(edit tx, id)
  known = cards.load(edit tx, student)
  StudentReport {
    name: student.name,
    items: facts.families.filter_map(family => report_family(known, family)),
  }
}

fn report_family(known: Progress, family: Family) -> FamilyReport? {
  next_review = try known.next_review(family)
  FamilyReport {
    family: family.numbers(),
    is_mastered: known.has_mastered_family(family),
    is_shaky: known.is_shaky(family),
    next_review: date_of(next_review),
    facts: family.facts().map(fact => {
      card = known.cards.get(fact) else panic("a started family has all of its cards")
      FactReport {
        fact,
        is_mastered: known.has_mastered(fact),
        quick_days: card.quick_days.map(date_of),
        missed_on: card.missed_on.map(date_of),
      }
    }),
  }
}

// One student's answers and cards.
part of access

pub type Cards {}

Cards is tables.OfParent {
  Parent = Students
  name = "card"
  parent_column = "student_id"
}

pub type Answers {}

Answers is tables.OfParent {
  Parent = Students
  name = "answer"
  parent_column = "student_id"
  outlives = ["fact"]  // It names a fact, and not a row of card.
}

pub fn answers_of_deleted_student(id: Int) -> sql.Writable<Answers> {
  Answers.under(deleted_students().as_parents()).writable().under_parent(id)
}

fn Enrolled.writable_cards(self) -> sql.Writable<Cards> {
  Cards.under(@classroom.writable_students().as_parents()).writable().under_parent(@id)
}

pub fn Enrolled.cards(self) -> sql.Rows<Cards> { @writable_cards().read_only() }

fn Enrolled.writable_answers(self) -> sql.Writable<Answers> {
  Answers.under(@classroom.writable_students().as_parents()).writable().under_parent(@id)
}

pub fn Enrolled.answers(self) -> sql.Rows<Answers> { @writable_answers().read_only() }

pub fn Answering.cards(self) -> sql.Writable<Cards> { @student.writable_cards() }

pub fn Answering.answers(self) -> sql.Writable<Answers> { @student.writable_answers() }

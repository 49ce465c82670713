// Loads and saves students' progress, as a row for each card.
import sql { Row }
import time { Date }
import server/db { Tx }
import ./access { Answering, Cards, Enrolled }
import ./calendar { date_of }
import ./facts { Fact, Family }
import ./progress { Card, Gap, Progress }

data Saved is Row { fact: Fact, due: Date, gap: Gap, missed_on: Date?, quick_days: List<Date> }

fn Saved.card(self) -> Card {
  Card {
    due: @due.day_number(),
    gap: @gap,
    missed_on: if @missed_on is some(date) { date.day_number() } else { none },
    quick_days: @quick_days.map(date => Int(date.day_number())),
  }
}

// Each row becomes its fact's card, and there are no others.
fn from_rows(rows: [Saved]) -> Progress {
  claim every saved in rows { result.cards.has(saved.fact) }
  claim every fact, card in result.cards {
    any saved in rows { saved.fact == fact and saved.card() == card }
  }

  Progress { cards: Map.of(rows, saved => (saved.fact, saved.card())) }
}

pub fn load(edit tx: Tx, student: Enrolled) -> Progress {
  // The progress is made from all of the rows that the database returned.
  claim if succeeds {
    any db.Tx.all<Saved>(_, _) returned rows { result == from_rows(rows) }
  }

  from_rows(tx.all<Saved>("select fact, due, gap, missed_on, quick_days from {student.cards()}"))
}

fn to_saved(fact: Fact, card: Card) -> Saved {
  // A card reads back as it was, in every field.
  claim result.fact == fact and result.card() == card

  Saved {
    fact,
    due: date_of(card.due),
    gap: card.gap,
    missed_on: card.missed_on.map(date_of),
    quick_days: card.quick_days.map(date_of),
  }
}

fn to_rows(known: Progress, family: Family) -> List<Saved> {
  // The rows read back as all of this family's cards, and no other's.
  claim every fact: Fact {
    from_rows(result).cards.get(fact)
      == if fact.family() == family { known.cards.get(fact) } else { none }
  }

  family.facts().filter_map(fact => known.cards.get(fact).map(card => to_saved(fact, card)))
}

pub fn save_family(edit tx: Tx, student: Answering, known: Progress, family: Family) {
  // What goes to the database is this family's rows, made from this progress.
  claim if succeeds { db.Tx.insert_all<Cards, sql.OneOwner, Saved> returned _ }
  claim before db.Tx.insert_all<Cards, sql.OneOwner, Saved>(_, _, items) {
    any to_rows(given, of_family) returned made {
      identical(given, known) and of_family == family and items == made[..]
    }
  }

  // `on conflict do update` isn't allowed on rows whose owner is found through another table.
  tx.execute("delete from {student.cards()} where fact = any({family.facts()})")
  _ = tx.insert_all(student.cards(), to_rows(known, family))
}

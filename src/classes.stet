// Teachers manage their classes.
import json { Json }
import sql { Row }
import server/db { Tx }
import server/http { Created, SignedIn }
import server/row
import server/row_ids { Id }
import server/verbs { Verbs }
import ./access { Classes }

pub fn add_routes(edit router: http.Router<Text>) { router.change("POST /classes", add_class) }

type Name = Text where not it.is_blank() and it.char_count() <= 100, "must have 1 to 100 characters"

data Class is Json, Row { id: Id<Classes>, teacher_id: Text, name: Text }
data NewClass is Json { name: Name }

fn add_class(teacher: SignedIn<Text>, edit tx: Tx, new: NewClass) -> Created<Class> {
  Created(row.required(tx.execute_one<Class>("""
    insert into {access.classes_of(teacher)} (teacher_id, name) values ({teacher.id}, {new.name})
    returning *
    """)))
}

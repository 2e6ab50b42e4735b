// The shared list of circumstances, which editors keep.
import calls
import unicode
import server/backend { Tx, User }
import ./access
import ./rows { Wording }
import ./state { State }

pub data Circumstance { key id: Text, wording: Wording }

// In alphabetical order.
export query list(_user: User, db: State) -> List<Circumstance> {
  db.circumstances
    .all_by(it => it.name)
    .map(row => Circumstance { id: row.key(), wording: row.value().wording })
}

export mutation add(edit db: State, edit tx: Tx, wording: Wording) -> Text {
  access.writer(tx).check_editor()
  id = tx.new_id()
  check_name_is_free(db, id, wording.name)
  db.circumstances.insert(id, rows.Circumstance { wording })
  id
}

fn check_name_is_free(db: State, id: Str, name: Str) {
  (holder_id, _) = db.circumstances.find(it => it.name, unicode.name_key(name)) else return
  if holder_id != id {
    fail calls.invalid("That's already on the list.", field: "name")
  }
}

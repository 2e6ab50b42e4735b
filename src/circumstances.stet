// The shared list of circumstances, which editors keep.
import calls { Edit, Seen }
import unicode
import server/backend { Tx, User }
import ../share/list_changed { list_has_changed }
import ../share/names
import ../share/wordings { Definition, Wording }
import ./access
import ./history
import ./lists { distinct }
import ./rows
import ./state { State }
import ./suggestions

pub data Circumstance { key id: Text, wording: Wording, offered_since: Moment, is_retired: Bool }

fn shown(id: Str, saved: rows.Circumstance) -> Circumstance {
  rows.Circumstance { wording, offered_since, is_retired } = saved
  Circumstance { id, wording, offered_since, is_retired }
}

fn find(db: State, id: Str) -> rows.Circumstance {
  db.circumstances.get(id) else fail calls.not_found("That circumstance is no longer on the list.")
}

// In alphabetical order.
pub fn all(db: State) -> List<Circumstance> {
  db.circumstances.all_by(it => it.name).map(row => shown(row.key(), row.value()))
}

// A project says of each circumstance on the list whether it had it. So its ticks and its empty
// boxes only mean something beside the list that was on the form.
pub type SeenList = Seen<List<Circumstance>>

pub fn check_list_is_unchanged(db: State, seen: SeenList) {
  seen.check_unchanged(all(db), message: list_has_changed)
}

pub fn name_of(db: State, id: Str) -> Text {
  db.circumstances.get(id)?.wording.name else panic("a circumstance that's in use isn't deleted")
}

// In alphabetical order.
pub fn names_of(db: State, ids: [Text]) -> List<Text> {
  ids.map(id => name_of(db, id)).sorted_by(name => unicode.name_key(name))
}

// An old link may tick a circumstance that has since been retired or deleted, and that's ignored.
pub fn offered_ticks(db: State, ticked_ids: [Text]) -> List<Text> {
  claim result.all_distinct(id => id)
  claim every id: Text {
    result.has(id) == (ticked_ids.has(id) and db.circumstances.row(id)?.is_retired == false)
  }

  distinct(ticked_ids.filter(id => db.circumstances.get(id)?.is_retired == false))
}

pub spec fn is_current(db: State, shown: Definition) -> Bool {
  db.circumstances.row(shown.id) is some(saved)
    and saved.wording.name == shown.name
    and saved.wording.meaning == shown.meaning
}

// Returns none if it isn't on the list.
pub fn definition(db: State, id: Str) -> Definition? {
  (try db.circumstances.get(id)).wording.definition(id)
}

// Returns none if it's retired, or isn't on the list.
pub fn offered_definition(db: State, id: Str) -> Definition? {
  saved = try db.circumstances.get(id)
  if saved.is_retired { none } else { saved.wording.definition(id) }
}

// A tick or a limit stands for the words that were shown beside it.
pub fn check_has_same_words(seen: Seen<Definition>, present: Definition) {
  seen.check_unchanged(
    present,
    message: "That circumstance has been reworded, so nothing was saved.",
  )
}

pub fn check_is_offered_as_seen(db: State, seen: Seen<Definition>) {
  id = seen.value.id
  saved = find(db, id)
  if saved.is_retired {
    fail calls.invalid("That circumstance has been retired, so nothing was saved.")
  }

  check_has_same_words(seen, saved.wording.definition(id))
}

export query list(_user: User, db: State) -> List<Circumstance> { all(db) }

pub data Usage { circumstance: Circumstance, project_count: Int, is_in_use: Bool }

export query usage(_user: User, db: State) -> List<Usage> {
  all(db).map(circumstance => Usage {
    circumstance,
    project_count: db.count_projects_with(circumstance.id),
    is_in_use: db.is_in_use(circumstance.id),
  })
}

export mutation add(edit db: State, edit tx: Tx, wording: Wording) -> Text {
  access.writer(tx).check_editor()
  id = tx.new_id()
  check_name(db, id, wording.name)
  db.circumstances.insert(id, rows.Circumstance { wording, offered_since: tx.now })
  id
}

// Gives a new book a list to start from.
export mutation add_suggested(edit db: State, edit tx: Tx) {
  access.writer(tx).check_editor()
  if db.circumstances.size() > 0 { fail calls.invalid("Someone has already started the list.") }
  for wording in suggestions.circumstances {
    invariant every id: Text {
      db.circumstances.row(id) == (old db).circumstances.row(id)
        or db.circumstances.row(id)?.is_retired == false
    }

    db.circumstances.insert(tx.new_id(), rows.Circumstance { wording, offered_since: tx.now })
  }
}

export mutation reword(edit db: State, edit tx: Tx, id: Text, change: Edit<Wording>) -> Wording {
  access.writer(tx).check_editor()
  saved = find(db, id)
  check_is_unused(db, id)
  wording = change.over(saved.wording)
  check_name(db, id, wording.name)
  has_new_words = wording.definition(id) != saved.wording.definition(id)
  offered_since = if has_new_words { tx.now } else { saved.offered_since }
  db.circumstances.put(id, rows.Circumstance { ..saved, wording, offered_since })
  wording
}

export mutation set_retired(edit db: State, edit tx: Tx, id: Text, is_retired: Bool) {
  access.writer(tx).check_editor()
  saved = find(db, id)
  if is_retired == saved.is_retired { return }
  if is_retired {
    if db.is_a_limit(id) {
      fail calls.invalid("A lesson has that circumstance as a limit, so it can't be retired.")
    }

    access.writer(tx).check_may_retire(db, id)
  }

  offered_since = if is_retired { saved.offered_since } else { tx.now }
  db.circumstances.put(id, rows.Circumstance { ..saved, is_retired, offered_since })

  // This changes what's compared, wherever a cited project has it.
  (name, project_ids) = (saved.wording.name, db.projects_with(id))
  deed: rows.Deed = if is_retired { :retired(name) } else { :brought_back(name) }
  history.add_where_cited(edit db, edit tx, project_ids, deed)
}

export mutation delete(edit db: State, edit tx: Tx, seen: Seen<Circumstance>) {
  access.writer(tx).check_editor()
  id = seen.value.id
  seen.check_unchanged(shown(id, find(db, id)))
  check_is_unused(db, id)
  db.circumstances.remove(id)
}

fn check_name(db: State, id: Str, name: Str) {
  names.check(name, db.circumstances.get(id)?.wording.name, "That's already on the list.", look => {
    db.circumstances.all_with_key(it => it.look, look).keys().any(it => it != id)
  })
}

// New words would change what has been said about every project that has the circumstance.
fn check_is_unused(db: State, id: Str) {
  if db.is_in_use(id) {
    fail calls.invalid("That circumstance is in use, so it can't be reworded or deleted.")
  }
}

// Lets an editor tick or untick one circumstance on many projects at once.
import calls { Seen }
import fields
import server/backend { Tx, User }
import ../share/sectors { Sector }
import ../share/wordings { Definition }
import ./access { Actor }
import ./circumstances
import ./history
import ./projects
import ./roles { Role }
import ./rows { Deed, Event, Facts, Project }
import ./state { State }

pub data ProjectBox {
  key id: Text,
  name: Text,
  country: Text,
  sector: Sector,
  finished_in: Int,
  is_ticked: Bool,
  may_change: Bool,
}

pub ProjectBox is fields.Fields

// `circumstance` is none once it's deleted. That isn't refused, so that an open screen stays.
pub data Checklist { circumstance: Definition?, is_retired: Bool, projects: List<ProjectBox> }

// Has every project. The page puts them in order.
export query checklist(user: User, db: State, circumstance_id: Text) -> Checklist {
  claim if succeeds {
    every id: Text {
      if db.projects.row(id) is some(saved) {
        result.projects.any(it => it.id == id and it.is_ticked == saved.has(circumstance_id))
      }
    }
  }

  editor = access.reader(user)
  editor.check_editor()
  Checklist {
    circumstance: circumstances.definition(db, circumstance_id),
    is_retired: db.circumstances.get(circumstance_id)?.is_retired == true,
    projects: db.projects.all().to_list().map(((id, saved)) => ProjectBox {
      id,
      name: saved.facts.name,
      country: saved.facts.country,
      sector: saved.facts.sector,
      finished_in: saved.facts.finished_in,
      is_ticked: saved.has(circumstance_id),
      may_change: editor.project_refusal(db, id, saved) is none,
    }),
  }
}

// ## What a save does
// These are written in terms of the saved rows, and apart from the code below.

// Whether the editor changed this project's box, and it isn't already as they asked.
spec fn is_to_change(db: State, circumstance_id: Str, boxes: Map<Text, Bool>, id: Str) -> Bool {
  boxes.get(id) is some(is_ticked)
    and db.projects.row(id) is some(saved)
    and saved.facts.circumstance_ids.has(circumstance_id) != is_ticked
}

// Every project is still in the book, and none that would change is cited against the editor.
spec fn are_allowed(db: State, user_id: Str, circumstance_id: Str, boxes: Map<Text, Bool>) -> Bool {
  every id, _ in boxes {
    db.projects.row(id) is not none
      and not (is_to_change(db, circumstance_id, boxes, id) and db.is_cited_against(id, user_id))
  }
}

// The project has gained or lost this circumstance. All else is as it was, even `saved_at`.
spec fn is_toggled(before: State, after: State, circumstance_id: Str, id: Str) -> Bool {
  (some(was), some(now)) = (before.projects.row(id), after.projects.row(id)) else return false
  ids = now.facts.circumstance_ids
  now == Project { ..was, facts: Facts { ..was.facts, circumstance_ids: ids } } and every it: Text {
    (ids.has(it) != was.facts.circumstance_ids.has(it)) == (it == circumstance_id)
  }
}

// Every lesson that cites the project has a new correction, which lists just this tick.
spec fn is_told(before: State, after: State, tx: Tx, circumstance: Definition, id: Str) -> Bool {
  was = before.projects.row(id)?.facts else return false
  deed: Deed = if was.circumstance_ids.has(circumstance.id) {
    :corrected(was.name, [], [circumstance.name])
  } else {
    :corrected(was.name, [circumstance.name], [])
  }

  every citation_id: Text {
    if before.citations.row(citation_id) is some(citation) and citation.project_id == id {
      any event_id: Text {
        before.history.row((citation.lesson_id, event_id)) is none
          and after.history.row((citation.lesson_id, event_id))
            == Event { actor_id: tx.user_id, at: tx.now, deed }
      }
    }
  }
}

spec fn uses_the_list(db: State, id: Str) -> Bool {
  db.projects.row(id) is some(saved)
    and every ticked in saved.facts.circumstance_ids { db.circumstances.row(ticked) is not none }
}

// ## Saving

// `boxes` has just those that the editor changed, by project id, and says whether each is now
// ticked. Returns how many projects changed.
export mutation save(
  edit db: State,
  edit tx: Tx,
  seen: Seen<Definition>,
  boxes: Map<Text, Bool>,
) -> Int {
  spec shown = seen.value
  claim succeeds
    == (tx.role >= Role.editor.rank()
      and circumstances.is_current(old db, shown)
      and (old db).circumstances.row(shown.id)?.is_retired == false
      and are_allowed(old db, tx.user_id, shown.id, boxes))

  claim identical(db, State { ..old db, projects: db.projects, history: db.history })
  claim if succeeds {
    every id: Text {
      if is_to_change(old db, shown.id, boxes, id) {
        is_toggled(old db, db, shown.id, id) and is_told(old db, db, tx, shown, id)
      } else {
        db.projects.row(id) == (old db).projects.row(id)
      }
    }
  }

  editor = access.writer(tx)
  editor.check_editor()
  circumstances.check_is_offered_as_seen(db, seen)
  project_ids = ids_to_change(db, editor, seen.value.id, boxes)
  for done, project_id in project_ids {
    invariant history.has_only_grown(old db, db, tx.user_id)
    invariant every id: Text {
      if project_ids[..done].has(id) {
        is_toggled(old db, db, shown.id, id)
          and is_told(old db, db, tx, shown, id)
          and uses_the_list(db, id)
      } else {
        db.projects.row(id) == (old db).projects.row(id)
      }
    }

    toggle(edit db, edit tx, project_id, seen.value)
  }

  project_ids.size
}

// Leaves out the projects that are already as asked.
fn ids_to_change(
  db: State,
  editor: Actor,
  circumstance_id: Str,
  boxes: Map<Text, Bool>,
) -> List<Text> {
  claim if succeeds {
    result.all_distinct(it => it) and every id: Text {
      result.has(id) == is_to_change(db, circumstance_id, boxes, id)
    }
  }

  var ids = List<Text>()
  for id, is_ticked in boxes {
    saved = db.projects.get(id) else fail calls.not_found(
      "A project whose box you changed has been deleted, so nothing was saved."
    )
    if saved.has(circumstance_id) == is_ticked { continue }
    if editor.project_refusal(db, id, saved) is some(reason) {
      fail calls.forbidden("{saved.facts.name}: {reason}")
    }

    ids.push(id)
  }

  ids
}

// `saved_at` stays as it was, since the editor hasn't looked at the project's other circumstances.
fn toggle(edit db: State, edit tx: Tx, id: Str, circumstance: Definition) {
  claim is_toggled(old db, db, circumstance.id, id) and is_told(old db, db, tx, circumstance, id)
  claim history.has_only_grown(old db, db, tx.user_id)
  claim if db.circumstances.row(circumstance.id) is not none { uses_the_list(db, id) }

  saved = db.projects.get(id) else panic("a project is found before it's changed")
  if not saved.facts.circumstance_ids.all(it => db.circumstances.has(it)) {
    panic("a circumstance that's in use isn't deleted")
  }

  var circumstance_ids = saved.facts.circumstance_ids.filter(it => it != circumstance.id)
  deed: Deed = if saved.has(circumstance.id) {
    :corrected(saved.facts.name, [], [circumstance.name])
  } else {
    circumstance_ids.push(circumstance.id)
    :corrected(saved.facts.name, [circumstance.name], [])
  }

  facts = projects.tidied(Facts { ..saved.facts, circumstance_ids })
  db.projects.put(id, Project { ..saved, facts })
  history.add_where_cited(edit db, edit tx, [id], deed)
}

// Lets an editor tick or untick one circumstance on many projects at once.
import calls { Seen }
import fields
import server/backend { Tx, User }
import ../share/sectors { Sector }
import ./access { Actor }
import ./circumstances
import ./history
import ./projects
import ./rows { Definition, Facts, Project }
import ./state { State }

pub data ProjectBox {
  key id: Text,
  name: Text,
  country: Text,
  sector: Sector,
  finished_in: Int,
  is_ticked: Bool,
  may_change: Bool,
}

pub ProjectBox is fields.Fields

// `circumstance` is none once it's deleted. That isn't refused, so that an open screen stays.
pub data Checklist { circumstance: Definition?, is_retired: Bool, projects: List<ProjectBox> }

// Has every project, in alphabetical order.
export query checklist(user: User, db: State, circumstance_id: Text) -> Checklist {
  editor = access.reader(user)
  editor.check_editor()
  Checklist {
    circumstance: circumstances.definition(db, circumstance_id),
    is_retired: db.circumstances.get(circumstance_id)?.is_retired == true,
    projects: db.projects.all_by(it => it.name).to_list().map(((id, saved)) => ProjectBox {
      id,
      name: saved.facts.name,
      country: saved.facts.country,
      sector: saved.facts.sector,
      finished_in: saved.facts.finished_in,
      is_ticked: saved.has(circumstance_id),
      may_change: editor.project_refusal(db, id, saved) is none,
    }),
  }
}

// `boxes` has just those that the editor changed, by project id, and says whether each is now
// ticked. Returns how many projects changed.
export mutation save(
  edit db: State,
  edit tx: Tx,
  seen: Seen<Definition>,
  boxes: Map<Text, Bool>,
) -> Int {
  editor = access.writer(tx)
  editor.check_editor()
  circumstances.check_is_offered_as_seen(db, seen)
  project_ids = ids_to_change(db, editor, seen.value.id, boxes)
  for id in project_ids { toggle(edit db, edit tx, id, seen.value) }
  project_ids.size
}

// Leaves out the projects that are already as asked.
fn ids_to_change(
  db: State,
  editor: Actor,
  circumstance_id: Str,
  boxes: Map<Text, Bool>,
) -> List<Text> {
  var ids = List<Text>()
  for id, is_ticked in boxes {
    saved = db.projects.get(id) else fail calls.not_found(
      "A project whose box you changed has been deleted, so nothing was saved."
    )
    if saved.has(circumstance_id) == is_ticked { continue }
    if editor.project_refusal(db, id, saved) is some(reason) {
      fail calls.forbidden("{saved.facts.name}: {reason}")
    }

    ids.push(id)
  }

  ids
}

// `saved_at` stays as it was, since the editor hasn't looked at the project's other circumstances.
fn toggle(edit db: State, edit tx: Tx, id: Str, circumstance: Definition) {
  saved = db.projects.get(id) else panic("a project is found before it's changed")
  var circumstance_ids = saved.facts.circumstance_ids.filter(it => it != circumstance.id)
  deed: rows.Deed = if saved.has(circumstance.id) {
    :corrected(saved.facts.name, [], [circumstance.name])
  } else {
    circumstance_ids.push(circumstance.id)
    :corrected(saved.facts.name, [circumstance.name], [])
  }

  facts = projects.tidied(Facts { ..saved.facts, circumstance_ids })
  db.projects.put(id, Project { ..saved, facts })
  history.add_where_cited(edit db, edit tx, [id], deed)
}

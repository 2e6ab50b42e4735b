// The finished projects that evaluators record.
import calls { Edit, Seen }
import fields
import time
import server/backend { Tx, User }
import ../share/names
import ../share/sectors { Sector }
import ../share/wordings { Definition }
import ./access
import ./account
import ./circumstances { SeenList }
import ./history
import ./lists { distinct }
import ./rows { Deed, Facts, Finding }
import ./state { State }

// A project as it's shown in a list. `circumstances` has their names.
pub data ListedProject {
  key id: Text,
  name: Text,
  country: Text,
  sector: Sector,
  finished_in: Int,
  circumstances: List<Text>,
}

pub ListedProject is fields.Fields

pub fn listed(db: State, id: Str, facts: Facts) -> ListedProject {
  Facts { name, country, sector, finished_in, circumstance_ids, .. } = facts
  ListedProject {
    id,
    name,
    country,
    sector,
    finished_in,
    circumstances: circumstances.names_of(db, circumstance_ids),
  }
}

// In alphabetical order.
export query list(_user: User, db: State) -> List<ListedProject> {
  db.projects.all_by(it => it.name).map(row => listed(db, row.key(), row.value().facts))
}

pub data Project { id: Text, facts: Facts }

// One of the project's citations, with the lesson that it's on.
pub data Mention { key id: Text, lesson_id: Text, claim: Text, finding: Finding, citer: Text }

pub data ProjectPage {
  project: Project,
  recorder: Text,
  mentions: List<Mention>,
  may_change: Bool,
  contradicts_reader: Bool,
}

export query one(user: User, db: State, id: Text) -> ProjectPage {
  claim if succeeds {
    every citation_id: Text {
      if db.citations.row(citation_id) is some(citation) and citation.project_id == id {
        result.mentions.any(
          it => it.id == citation_id
            and it.lesson_id == citation.lesson_id
            and it.finding == citation.finding
        )
      }
    }
  }

  (actor, saved) = (access.reader(user), access.project(db, id))
  ProjectPage {
    project: Project { id, facts: saved.facts },
    recorder: account.name_of(db, saved.recorder_id),
    mentions: mentions_of(db, id),
    may_change: actor.project_refusal(db, id, saved) is none,
    contradicts_reader: actor.is_contradicted_by(db, id),
  }
}

fn mentions_of(db: State, id: Str) -> List<Mention> {
  db.citations.all_with_key(it => it.project, id).to_list().map(((citation_id, saved)) => Mention {
    id: citation_id,
    lesson_id: saved.lesson_id,
    claim: access.lesson(db, saved.lesson_id).statement.claim,
    finding: saved.finding,
    citer: account.name_of(db, saved.citer_id),
  })
}

// All that an evaluator is shown of a project that they're citing. Its circumstances' ids
// aren't enough, since one can be unticked, reworded and ticked again.
pub data Profile { id: Text, facts: Facts, circumstances: List<Definition> }

// It has the saved project's facts, and each of its circumstances in the words that the list has.
pub spec fn is_true_profile(db: State, id: Str, sent: Profile?) -> Bool {
  shown = sent else return false
  ids = shown.facts.circumstance_ids
  shown.id == id
    and db.projects.row(id)?.facts == shown.facts
    and shown.circumstances.size == ids.size
    and every i in 0..ids.size {
      shown.circumstances[i].id == ids[i] and circumstances.is_current(db, shown.circumstances[i])
    }
}

// The id and the result are none until a project has been chosen.
export query profile(_user: User, db: State, id: Text?) -> Profile? {
  claim if id is some(chosen) and db.projects.row(chosen) is not none {
    succeeds and is_true_profile(db, chosen, result)
  }

  profile_of(db, try id)
}

pub fn profile_of(db: State, id: Str) -> Profile {
  facts = access.project(db, id).facts
  had = facts.circumstance_ids.map(it => {
    circumstances.definition(db, it) else panic("a circumstance that's in use isn't deleted")
  })

  Profile { id, facts, circumstances: had }
}

export mutation record(edit db: State, edit tx: Tx, seen: SeenList, facts: Facts) -> Text {
  access.writer(tx).check_evaluator()
  circumstances.check_list_is_unchanged(db, seen)
  (id, tidy) = (tx.new_id(), tidied(facts))
  check_facts(db, id, tidy, tx.now)
  db.projects.insert(id, rows.Project { recorder_id: tx.user_id, facts: tidy, saved_at: tx.now })
  id
}

export mutation correct(
  edit db: State,
  edit tx: Tx,
  seen: SeenList,
  id: Text,
  change: Edit<Facts>,
) -> Facts {
  saved = access.writer(tx).project_to_change(db, id)
  circumstances.check_list_is_unchanged(db, seen)
  facts = tidied(change.over(saved.facts))
  check_facts(db, id, facts, tx.now)
  db.projects.put(id, rows.Project { ..saved, facts, saved_at: tx.now })
  if facts != saved.facts {
    deed = correction(db, saved.facts, facts)
    history.add_where_cited(edit db, edit tx, [id], deed)
  }

  facts
}

// A correction can make or break a divider, so each lesson that cites the project records this.
fn correction(db: State, was: Facts, now: Facts) -> Deed {
  gained = now.circumstance_ids.filter(it => not was.circumstance_ids.has(it))
  lost = was.circumstance_ids.filter(it => not now.circumstance_ids.has(it))
  :corrected(now.name, circumstances.names_of(db, gained), circumstances.names_of(db, lost))
}

export mutation delete(edit db: State, edit tx: Tx, seen: Seen<Project>) {
  id = seen.value.id
  saved = access.writer(tx).project_to_change(db, id)
  seen.check_unchanged(Project { id, facts: saved.facts })
  if is_cited(db, id) {
    fail calls.invalid("A lesson cites this project, so it can't be deleted.")
  }

  db.projects.remove(id)
}

fn is_cited(db: State, id: Str) -> Bool { db.citations.count_by(it => it.project, id) > 0 }

// The order in which circumstances were ticked means nothing, and nor does sending one twice.
pub fn tidied(facts: Facts) -> Facts {
  Facts { ..facts, circumstance_ids: distinct(facts.circumstance_ids).sorted() }
}

fn check_facts(db: State, id: Str, facts: Facts, now: Moment) {
  check_name(db, id, facts.name)
  if facts.finished_in > time.date(now).year {
    fail calls.invalid("Only a finished project can be recorded.", field: "finished_in")
  }

  if not facts.circumstance_ids.all(ticked => can_tick(db, id, ticked)) {
    fail calls.invalid("One of those circumstances is no longer on the list.")
  }
}

// A project that was recorded twice could be counted twice.
fn check_name(db: State, id: Str, name: Str) {
  was = db.projects.get(id)?.facts.name
  names.check(name, was, "A project of that name is already in the book.", look => {
    db.projects.all_with_key(it => it.look, look).keys().any(it => it != id)
  })
}

// A project can keep a retired circumstance, but can't gain one.
fn can_tick(db: State, project_id: Str, circumstance_id: Str) -> Bool {
  circumstance = db.circumstances.get(circumstance_id) else return false
  not circumstance.is_retired
    or (db.projects.get(project_id) is some(saved)
      and saved.facts.circumstance_ids.has(circumstance_id))
}

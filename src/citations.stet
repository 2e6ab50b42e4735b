// Citing a project for or against a lesson.
import calls { Edit, Seen }
import server/backend { Tx }
import ./access
import ./history
import ./projects { Profile }
import ./roles { Role }
import ./rows { Finding }
import ./state { State }

// The claim that someone was reading, so that their finding or limit can't land on different words.
pub data CitedClaim { lesson_id: Text, claim: Text }

pub fn unchanged_lesson_id(db: State, seen: Seen<CitedClaim>) -> Text {
  lesson_id = seen.value.lesson_id
  statement = access.lesson(db, lesson_id).statement
  seen.check_unchanged(CitedClaim { lesson_id, claim: statement.claim })
  lesson_id
}

// The project as the evaluator saw it. None says that they can't be taken to have seen it yet.
pub type SeenProject = Seen<Profile?>

pub data Citation { id: Text, finding: Finding }

export mutation cite(
  edit db: State,
  edit tx: Tx,
  seen: Seen<CitedClaim>,
  seen_project: SeenProject,
  finding: Finding,
  project_id: Text,
) -> Text {
  // It's only saved against the claim and the project that were shown. Apart from that, nothing
  // that an author or an editor has done can shut out someone else's evidence.
  spec is_repeat = any id: Text {
    (old db).citations.row(id) is some(earlier)
      and earlier.lesson_id == seen.value.lesson_id
      and earlier.project_id == project_id
      and earlier.citer_id == (old tx).user_id
  }

  claim succeeds
    == (tx.role >= Role.evaluator.rank()
      and (old db).lessons.row(seen.value.lesson_id)?.statement.claim == seen.value.claim
      and projects.is_true_profile(old db, project_id, seen_project.value)
      and not is_repeat)

  claim if succeeds {
    db.citations.row(result) == rows.Citation {
      lesson_id: seen.value.lesson_id,
      project_id,
      citer_id: tx.user_id,
      finding,
    }
  }

  access.writer(tx).check_evaluator()
  lesson_id = unchanged_lesson_id(db, seen)
  project = projects.profile_of(db, project_id)
  seen_project.check_unchanged(project)
  if db.citations.find(it => it.entry, (lesson_id, project_id, tx.user_id)) is not none {
    fail calls.invalid("You've already cited that project on this lesson.", field: "project_id")
  }

  id = tx.new_id()
  db.citations.insert(id, rows.Citation { lesson_id, project_id, citer_id: tx.user_id, finding })
  history.add(edit db, edit tx, lesson_id, :cited(project.facts.name, finding.stance))
  id
}

export mutation revise(
  edit db: State,
  edit tx: Tx,
  seen_project: SeenProject,
  id: Text,
  change: Edit<Finding>,
) -> Finding {
  claim if succeeds {
    db.citations.row(id) is some(citation)
      and projects.is_true_profile(old db, citation.project_id, seen_project.value)
  }

  saved = access.writer(tx).citation_to_change(db, id)
  project = projects.profile_of(db, saved.project_id)
  seen_project.check_unchanged(project)
  finding = change.over(saved.finding)
  if finding == saved.finding { return finding }
  db.citations.put(id, rows.Citation { ..saved, finding })
  history.add(edit db, edit tx, saved.lesson_id, :revised(project.facts.name, saved.finding))
  finding
}

export mutation withdraw(edit db: State, edit tx: Tx, seen: Seen<Citation>) {
  id = seen.value.id
  saved = access.writer(tx).citation_to_change(db, id)
  seen.check_unchanged(Citation { id, finding: saved.finding })
  db.citations.remove(id)
  project = access.project(db, saved.project_id)
  history.add(edit db, edit tx, saved.lesson_id, :withdrew(project.facts.name, saved.finding))
}

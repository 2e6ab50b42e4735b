// The rules judge one change at a time. Here an author, who is also an admin, tries whole runs of
// changes against someone else's contrary evidence.
import calls { CallError, Edit, Seen }
import server/backend { Tx, fake_user }
import server/saved_state
import ../share/wordings { Wording }
import ./circumstances
import ./citations { Citation, CitedClaim }
import ./lessons { LessonPage }
import ./projects
import ./roles { Role }
import ./rows { Facts, Finding, Statement }
import ./state { State }
import ./ticking
import ./helpers/saved_rows { fees_state }

// These name the rows of `fees_state()`, in which Bo cites the pumps against Ann's lesson.
type ProjectId = wells | pumps
type CircumstanceId = local | rural

type Step =
  | cite_or_withdraw(ProjectId)
  | tick_or_untick(ProjectId, CircumstanceId)
  | save_boxes(CircumstanceId, List<(ProjectId, Bool)>)
  | retire_or_bring_back(CircumstanceId)
  | reword_circumstance(CircumstanceId)
  | reword_claim
  | withdraw_bos_citation

test "no run of an author's changes alters contrary evidence, or hides what it shows" (
  steps: List<Step>,
) {
  var db = fees_state(), tx = saved_state.fake_tx("ann", Moment.epoch(), Role.admin.rank())
  as_entered = lessons.one(fake_user("pat"), db, "fees")
  for step in steps {
    _ = attempt(edit db, edit tx, step) catch CallError(_) {}
    page = lessons.one(fake_user("pat"), db, "fees")
    expect page.lesson == as_entered.lesson
    expect page.evidence.contrary == as_entered.evidence.contrary
    expect page.comparisons.any(row => row.name == "rural")
    expect page.comparisons.filter(row => row.verdict is :clean).map(row => row.name)
      == dividing_tags(page)
  }
}

// What a reader would find by comparing the projects' cards.
fn dividing_tags(page: LessonPage) -> List<Text> {
  first = page.evidence.supporting.first() else return []
  first.project.circumstances.filter(name => {
    page.evidence.supporting.all(case => case.project.circumstances.has(name))
      and not page.evidence.contrary.any(case => case.project.circumstances.has(name))
  })
}

fn attempt(edit db: State, edit tx: Tx, step: Step) {
  match step {
    :cite_or_withdraw(project) => {
      if db.citations.find(it => it.entry, ("fees", project.name, "ann")) is some((id, _)) {
        return withdraw(edit db, edit tx, id)
      }

      seen = Seen.of(CitedClaim { lesson_id: "fees", claim: "Fees help" })
      finding = Finding { stance: :supports, note: "It did." }
      seen_project = Seen.of(projects.profile(fake_user("ann"), db, project.name))
      _ = citations.cite(edit db, edit tx, seen, seen_project, finding, project.name)
    }
    :tick_or_untick(project, circumstance) => {
      was = db.projects.get(project.name)?.facts else panic("no step deletes a project")
      var circumstance_ids = was.circumstance_ids.filter(id => id != circumstance.name)
      if circumstance_ids == was.circumstance_ids { circumstance_ids.push(circumstance.name) }
      seen = Seen.of(circumstances.all(db))
      change = Edit.of(was, Facts { ..was, circumstance_ids })
      _ = projects.correct(edit db, edit tx, seen, project.name, change)
    }
    :save_boxes(circumstance, boxes) => {
      shown = circumstances.definition(db, circumstance.name) else panic("no step deletes one")
      by_id = Map.of(boxes, ((project, is_ticked)) => (Text(project.name), is_ticked))
      _ = ticking.save(edit db, edit tx, Seen.of(shown), by_id)
    }
    :retire_or_bring_back(circumstance) => {
      is_offered = db.circumstances.get(circumstance.name)?.is_retired == false
      circumstances.set_retired(edit db, edit tx, circumstance.name, is_offered)
    }
    :reword_circumstance(circumstance) => {
      was = db.circumstances.get(circumstance.name)?.wording else panic("no step deletes one")
      change = Edit.of(was, Wording { ..was, name: "not {circumstance.name}" })
      _ = circumstances.reword(edit db, edit tx, circumstance.name, change)
    }
    :reword_claim => {
      was = db.lessons.get("fees")?.statement else panic("no step deletes the lesson")
      _ = lessons.revise(edit db, edit tx, "fees", Edit.of(was, Statement { ..was, claim: "No" }))
    }
    :withdraw_bos_citation => withdraw(edit db, edit tx, "against")
  }
}

fn withdraw(edit db: State, edit tx: Tx, id: Str) {
  finding = db.citations.get(id)?.finding else panic("the citation is there")
  citations.withdraw(edit db, edit tx, Seen.of(Citation { id, finding }))
}

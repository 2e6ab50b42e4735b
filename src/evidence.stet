// Sorts a lesson's citations into its two sides.
import ./access { Actor }
import ./account
import ./citations { Citation }
import ./projects { ListedProject }
import ./rows { Stance }
import ./state { State }

pub data Testimony { citation: Citation, citer: Text, may_change: Bool }

// A project counts once on a side, however many people have cited it there. One that's cited both
// ways is on both sides.
pub data Case { project: ListedProject, testimonies: List<Testimony> = [] }

// Each side is in the order that its projects were cited.
pub data Evidence { supporting: List<Case>, contrary: List<Case> }

pub fn on_lesson(db: State, actor: Actor, lesson_id: Str) -> Evidence {
  Evidence {
    supporting: side(db, actor, lesson_id, :supports),
    contrary: side(db, actor, lesson_id, :contradicts),
  }
}

fn side(db: State, actor: Actor, lesson_id: Str, stance: Stance) -> List<Case> {
  var cases = Map<Text, Case>()
  for row in db.citations.all_with_key(it => it.lesson, lesson_id) {
    saved = row.value()
    if saved.finding.stance != stance { continue }
    project = projects.listed(db, saved.project_id, access.project(db, saved.project_id).facts)
    cases.get_or_insert(saved.project_id, Case { project }).testimonies.push(Testimony {
      citation: Citation { id: row.key(), finding: saved.finding },
      citer: account.name_of(db, saved.citer_id),
      may_change: actor.citation_refusal(saved) is none,
    })
  }

  cases.values()
}

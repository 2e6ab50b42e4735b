// The planner's screen: their risks, and then the other lessons that cite a project like theirs.
import server/backend { User }
import ../share/sectors { PlanSector }
import ./access { Actor }
import ./advice { Advice, advise, count_matches, is_true_advice }
import ./circumstances { offered_ticks }
import ./in_view { is_in_view }
import ./matching { Likeness, Question, cites_a_match }
import ./risk_reports { Risk, are_true_risks, find_risks }
import ./risks { is_risk }
import ./state { State }

// `ticked` has the circumstances' names, which are unique. `advice` is on the lessons that aren't
// risks.
pub data Briefing {
  ticked: List<Text>,
  sector: PlanSector?,
  risks: List<Risk>,
  advice: List<Advice>,
}

// ## What a planner is owed
// These are written in terms of the saved rows, and apart from the search below.

// These are just the lessons in view that cite a match and aren't risks. One whose limits the plan
// breaks is never passed off as one of them.
spec fn are_true_others(
  db: State,
  question: Question,
  sector: PlanSector?,
  sent: [Advice],
) -> Bool {
  has_each = every id: Text {
    sent.any(it => it.lesson.id == id)
      == (is_in_view(db, id, sector)
        and not is_risk(db, question.ticks, sector, id)
        and cites_a_match(db, question, id))
  }

  has_each and every advice in sent {
    is_true_advice(db, question, advice) and advice.fit is not :outside
  }
}

// ## The search

// Gives the risks, and then each other lesson in view that cites a matching project. Those go by
// their fit, and then with the most matches first.
export query briefing(
  user: User,
  db: State,
  ticked_ids: List<Text>,
  likeness: Likeness,
  sector: PlanSector?,
) -> Briefing {
  spec asked = Question { ticks: offered_ticks(db, ticked_ids), likeness }
  claim if db.is_valid() { succeeds }
  claim if succeeds { are_true_risks(db, asked, sector, result.risks) }
  claim if succeeds { are_true_others(db, asked, sector, result.advice) }

  question = Question { ticks: offered_ticks(db, ticked_ids), likeness }
  actor = access.reader(user)
  found = find_risks(db, actor, question, sector)
  other_ids =
    in_view.lesson_ids(db, sector).filter(id => not found.any(it => it.advice.lesson.id == id))
  advice = advise_on(db, actor, question, other_ids)
  Briefing { ticked: circumstances.names_of(db, question.ticks), sector, risks: found, advice }
}

// Leaves out the lessons that cite no matching project.
fn advise_on(db: State, actor: Actor, question: Question, lesson_ids: [Text]) -> List<Advice> {
  claim if db.is_valid() and lesson_ids.all(id => db.lessons.row(id) is not none) { succeeds }
  claim if succeeds {
    every advice in result { is_true_advice(db, question, advice) }
  }

  claim if succeeds and question.ticks.is_empty() { result.is_empty() }
  claim if succeeds {
    every id: Text {
      result.any(it => it.lesson.id == id)
        == (lesson_ids.has(id) and cites_a_match(db, question, id))
    }
  }

  if question.ticks.is_empty() { return [] }
  ranked(lesson_ids.map(id => advise(db, actor, question, id)))
}

fn ranked(take advice: List<Advice>) -> List<Advice> {
  claim is_permutation(result, (old advice).filter(it => count_matches(it) > 0))

  advice.retain(it => count_matches(it) > 0)
  advice.sort_by(it => (Int(it.fit), -count_matches(it)))
  advice
}

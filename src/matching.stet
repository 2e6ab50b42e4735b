// Finds the cited projects that are like a planner's own.
import ./access { Actor }
import ./dividers { is_cited }
import ./evidence { Case }
import ./rows { Stance }
import ./state { State }

// How many of the ticked circumstances a project has to have.
pub type Likeness = at_least_one | most | all_of_them

// What a planner is asking about. With no likeness they aren't asking for matches, and get none.
pub data Question { ticks: List<Text>, likeness: Likeness? }

// ## What a planner is owed
// These are written in terms of the saved rows, and apart from the search below.

spec fn is_match(db: State, question: Question, project_id: Str) -> Bool {
  project = db.projects.row(project_id) else return false
  shared = question.ticks.count(id => project.facts.circumstance_ids.has(id))
  likeness = question.likeness else return false
  match likeness {
    :at_least_one => shared >= 1
    :most => 2 * shared > question.ticks.size
    :all_of_them => shared == question.ticks.size and shared >= 1
  }
}

pub spec fn cites_a_match(db: State, question: Question, lesson_id: Str) -> Bool {
  any id: Text {
    is_match(db, question, id)
      and (is_cited(db, lesson_id, :supports, id) or is_cited(db, lesson_id, :contradicts, id))
  }
}

// Each project on this side is either shown with all of its citations, if it matches, or else is
// counted among the others. Limits make no difference.
pub spec fn accounts_for_side(
  db: State,
  question: Question,
  lesson_id: Str,
  stance: Stance,
  shown: [Case],
  others: Int,
) -> Bool {
  shows_each = every id: Text {
    shown.any(it => it.project.id == id)
      == (is_cited(db, lesson_id, stance, id) and is_match(db, question, id))
  }

  shows_each
    and shown.all_distinct(it => it.project.id)
    and shown.size + others == dividers.cited_ids(db, lesson_id, stance).size
    and every case in shown { evidence.is_whole_case(db, lesson_id, stance, case) }
}

// ## The search

// Returns the projects that match, and how many don't. Those that have the most in common with the
// plan come first.
pub fn split_side(
  db: State,
  actor: Actor,
  question: Question,
  lesson_id: Str,
  stance: Stance,
) -> (List<Case>, Int) {
  claim if db.is_valid() { succeeds }
  claim if succeeds {
    accounts_for_side(db, question, lesson_id, stance, result.0, result.1)
  }

  if question.likeness is none { return ([], dividers.cited_ids(db, lesson_id, stance).size) }
  cases = evidence.side(db, actor, lesson_id, stance)
  matching = cases
    .filter(case => matches(db, question, case.project.id))
    .sorted_by(case => -count_shared(db, question.ticks, case.project.id))
  others = cases.size - matching.size
  (matching, others)
}

fn matches(db: State, question: Question, project_id: Str) -> Bool {
  claim result == is_match(db, question, project_id)

  question.likeness is some(likeness)
    and is_alike(count_shared(db, question.ticks, project_id), question.ticks.size, likeness)
}

fn count_shared(db: State, ticks: [Text], project_id: Str) -> Int {
  project = db.projects.get(project_id) else panic("a cited project isn't deleted")
  ticks.count(id => project.has(id))
}

fn is_alike(shared: Int, ticked: Int, likeness: Likeness) -> Bool {
  shared > 0 and match likeness {
    :at_least_one => true
    :most => shared > ticked / 2
    :all_of_them => shared == ticked
  }
}

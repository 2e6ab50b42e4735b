// Finds the evidence that matches a planner's circumstances.
import server/backend { User }
import ./access { Actor }
import ./circumstances
import ./evidence { Case, Evidence }
import ./lessons { Lesson }
import ./limits { Limit }
import ./state { State }

// How many of the ticked circumstances a project has to have.
pub type Likeness = at_least_one | most | all_of_them

// Where a plan stands with a lesson's limits.
pub type Fit = within | unlimited | outside

pub data Advice {
  lesson: Lesson,
  limits: List<Limit>,
  fit: Fit,
  matching: Evidence,
  // These count the cited projects that don't match, so that none goes unmentioned.
  other_supporting: Int,
  other_contrary: Int,
}

// `ticked` has the circumstances' names, which are unique.
pub data Briefing { ticked: List<Text>, advice: List<Advice> }

// Gives each lesson that cites a matching project, by its fit and then with the most matches first.
// An old link may tick a circumstance that has since been retired or deleted, and that's ignored.
export query briefing(
  user: User,
  db: State,
  ticked_ids: List<Text>,
  likeness: Likeness,
) -> Briefing {
  offered = circumstances.all(db).filter(it => not it.is_retired)
  ticked = offered.filter(it => ticked_ids.has(it.id)).map(it => Text(it.wording.name))
  var advice =
    db.lessons.all().keys().map(id => advise(db, access.reader(user), id, ticked, likeness))
  advice.retain(it => count_matches(it) > 0)
  advice.sort_by(it => (Int(it.fit), -count_matches(it)))
  Briefing { ticked, advice }
}

fn count_matches(advice: Advice) -> Int {
  advice.matching.supporting.size + advice.matching.contrary.size
}

fn advise(db: State, actor: Actor, lesson_id: Str, ticked: [Text], likeness: Likeness) -> Advice {
  cited = evidence.on_lesson(db, actor, lesson_id)
  supporting = matches(cited.supporting, ticked, likeness)
  contrary = matches(cited.contrary, ticked, likeness)
  its_limits = limits.on_lesson(db, lesson_id)
  Advice {
    lesson: lessons.shown(db, lesson_id, access.lesson(db, lesson_id)),
    fit: fit_of(its_limits, ticked),
    limits: its_limits,
    other_supporting: cited.supporting.size - supporting.size,
    other_contrary: cited.contrary.size - contrary.size,
    matching: Evidence { supporting, contrary },
  }
}

fn fit_of(its_limits: [Limit], ticked: [Text]) -> Fit {
  // A planner is never left thinking that a lesson covers them when they lack one of its limits.
  claim (result is :outside) == any limit in its_limits { not ticked.has(limit.name) }

  if its_limits.is_empty() { return :unlimited }
  if its_limits.all(limit => ticked.has(limit.name)) { :within } else { :outside }
}

// The projects that have the most in common with the plan come first.
fn matches(cases: [Case], ticked: [Text], likeness: Likeness) -> List<Case> {
  cases
    .filter(case => is_alike(count_shared(case, ticked), ticked.size, likeness))
    .sorted_by(case => -count_shared(case, ticked))
}

fn count_shared(case: Case, ticked: [Text]) -> Int {
  ticked.count(name => case.project.circumstances.has(name))
}

fn is_alike(shared: Int, ticked: Int, likeness: Likeness) -> Bool {
  shared > 0 and match likeness {
    :at_least_one => true
    :most => shared > ticked / 2
    :all_of_them => shared == ticked
  }
}

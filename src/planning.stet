// Gives a planner their risks, and the evidence that matches their circumstances.
import unicode
import server/backend { User }
import ../share/sectors { PlanSector }
import ./access { Actor }
import ./basis
import ./circumstances
import ./dividers { is_cited }
import ./evidence { Case, Evidence }
import ./in_view { is_in_view }
import ./lessons { Lesson }
import ./limits { Limit }
import ./lists { distinct }
import ./risks { Reason, is_risk }
import ./rows { Basis, Stance }
import ./state { State }

// How many of the ticked circumstances a project has to have.
pub type Likeness = at_least_one | most | all_of_them

// Where a plan stands with a lesson's limits.
pub type Fit = within | unlimited | outside

pub data Advice {
  lesson: Lesson,
  limits: List<Limit>,
  unchecked_dividers: List<Text>,
  unchecked_warnings: List<Text>,
  fit: Fit,
  matching: Evidence,
  // These count the cited projects that don't match, so that none goes unmentioned.
  other_supporting: Int,
  other_contrary: Int,
}

pub data Risk {
  advice: Advice,
  reasons: List<Reason>,
  contrary: List<Case>,        // all of them, whether or not they match
  supporting_ids: List<Text>,  // to count them, and to tell that a contrary project is disputed
  basis: Basis,                // An answer to this risk sends it back.
}

// `ticked` has the circumstances' names, which are unique. `advice` is on the lessons that aren't
// risks.
pub data Briefing {
  ticked: List<Text>,
  sector: PlanSector?,
  risks: List<Risk>,
  advice: List<Advice>,
}

// What a planner is asking about.
pub data Question { ticks: List<Text>, likeness: Likeness }

// ## What a planner is owed
// These are written in terms of the saved rows, and apart from the search below.

spec fn is_match(db: State, question: Question, project_id: Str) -> Bool {
  project = db.projects.row(project_id) else return false
  shared = question.ticks.count(id => project.facts.circumstance_ids.has(id))
  match question.likeness {
    :at_least_one => shared >= 1
    :most => 2 * shared > question.ticks.size
    :all_of_them => shared == question.ticks.size and shared >= 1
  }
}

spec fn cites_a_match(db: State, question: Question, lesson_id: Str) -> Bool {
  any id: Text {
    is_match(db, question, id)
      and (is_cited(db, lesson_id, :supports, id) or is_cited(db, lesson_id, :contradicts, id))
  }
}

// Each project on this side is either shown with all of its citations, if it matches, or else is
// counted among the others. Limits make no difference.
spec fn accounts_for_side(
  db: State,
  question: Question,
  lesson_id: Str,
  stance: Stance,
  shown: [Case],
  others: Int,
) -> Bool {
  shows_each = every id: Text {
    shown.any(it => it.project.id == id)
      == (is_cited(db, lesson_id, stance, id) and is_match(db, question, id))
  }

  shows_each
    and shown.all_distinct(it => it.project.id)
    and shown.size + others == dividers.cited_ids(db, lesson_id, stance).size
    and every case in shown { evidence.is_whole_case(db, lesson_id, stance, case) }
}

// A planner is never left thinking that a lesson covers them when they lack an ordinary limit, or
// tick an exclusion.
spec fn is_true_fit(db: State, question: Question, lesson_id: Str, fit: Fit) -> Bool {
  is_limited = any id: Text { db.limits.row((lesson_id, id)) is not none }
  breaks_one = any id: Text { risks.breaks_limit(db, question.ticks, lesson_id, id) }
  (fit is :outside) == breaks_one and (fit is not :unlimited) == is_limited
}

spec fn is_true_advice(db: State, question: Question, advice: Advice) -> Bool {
  id = advice.lesson.id
  accounts_for_side(
    db, question, id, :supports, advice.matching.supporting, advice.other_supporting,
  )
    and accounts_for_side(
      db, question, id, :contradicts, advice.matching.contrary, advice.other_contrary,
    )
    and limits.are_true_limits(db, id, advice.limits)
    and dividers.are_unchecked(db, id, :ordinary, advice.unchecked_dividers)
    and dividers.are_unchecked(db, id, :exclusion, advice.unchecked_warnings)
    and is_true_fit(db, question, id, advice.fit)
}

spec fn is_true_risk(db: State, question: Question, sector: PlanSector?, risk: Risk) -> Bool {
  is_true_advice(db, question, risk.advice)
    and risks.are_true_reasons(db, question.ticks, risk.advice.lesson.id, risk.reasons)
    and evidence.is_whole_side(db, risk.advice.lesson.id, :contradicts, risk.contrary)
    and risk.supporting_ids == dividers.cited_ids(db, risk.advice.lesson.id, :supports)
    and basis.present(db, question.ticks, sector, risk.advice.lesson.id) == risk.basis
}

// Every risk is there and nothing else is, whatever the likeness.
pub spec fn are_true_risks(
  db: State,
  question: Question,
  sector: PlanSector?,
  sent: [Risk],
) -> Bool {
  has_each = every id: Text {
    sent.any(it => it.advice.lesson.id == id) == is_risk(db, question.ticks, sector, id)
  }

  has_each and every risk in sent { is_true_risk(db, question, sector, risk) }
}

// These are just the lessons in view that cite a match and aren't risks. One whose limits the plan
// breaks is never passed off as one of them.
spec fn are_true_others(
  db: State,
  question: Question,
  sector: PlanSector?,
  sent: [Advice],
) -> Bool {
  has_each = every id: Text {
    sent.any(it => it.lesson.id == id)
      == (is_in_view(db, id, sector)
        and not is_risk(db, question.ticks, sector, id)
        and cites_a_match(db, question, id))
  }

  has_each and every advice in sent {
    is_true_advice(db, question, advice) and advice.fit is not :outside
  }
}

// ## The search

// Gives the risks, and then each other lesson in view that cites a matching project. Those go by
// their fit, and then with the most matches first.
export query briefing(
  user: User,
  db: State,
  ticked_ids: List<Text>,
  likeness: Likeness,
  sector: PlanSector?,
) -> Briefing {
  spec asked = Question { ticks: offered_ticks(db, ticked_ids), likeness }
  claim if db.is_valid() { succeeds }
  claim if succeeds { are_true_risks(db, asked, sector, result.risks) }
  claim if succeeds { are_true_others(db, asked, sector, result.advice) }

  question = Question { ticks: offered_ticks(db, ticked_ids), likeness }
  actor = access.reader(user)
  found = find_risks(db, actor, question, sector)
  other_ids =
    in_view.lesson_ids(db, sector).filter(id => not found.any(it => it.advice.lesson.id == id))
  advice = advise_on(db, actor, question, other_ids)
  Briefing { ticked: circumstances.names_of(db, question.ticks), sector, risks: found, advice }
}

// Leaves out the lessons that cite no matching project.
fn advise_on(db: State, actor: Actor, question: Question, lesson_ids: [Text]) -> List<Advice> {
  claim if db.is_valid() and lesson_ids.all(id => db.lessons.row(id) is not none) { succeeds }
  claim if succeeds {
    every advice in result { is_true_advice(db, question, advice) }
  }

  claim if succeeds and question.ticks.is_empty() { result.is_empty() }
  claim if succeeds {
    every id: Text {
      result.any(it => it.lesson.id == id)
        == (lesson_ids.has(id) and cites_a_match(db, question, id))
    }
  }

  if question.ticks.is_empty() { return [] }
  ranked(lesson_ids.map(id => advise(db, actor, question, id)))
}

// Those with the most contrary projects come first, and ties go alphabetically by claim.
pub fn find_risks(db: State, actor: Actor, question: Question, sector: PlanSector?) -> List<Risk> {
  claim if db.is_valid() { succeeds }
  claim if succeeds { are_true_risks(db, question, sector, result) }

  lesson_ids = in_view.lesson_ids(db, sector)
  var found = List<Risk>()
  for done, lesson_id in lesson_ids {
    invariant every risk in found { is_true_risk(db, question, sector, risk) }
    invariant every id: Text {
      found.any(it => it.advice.lesson.id == id)
        == (lesson_ids[..done].has(id) and is_risk(db, question.ticks, sector, id))
    }

    if risk_in(db, actor, question, sector, lesson_id) is some(risk) { found.push(risk) }
  }

  found.sort_by(it => (-it.contrary.size, unicode.name_key(it.advice.lesson.statement.claim)))
  found
}

pub fn risk_in(
  db: State,
  actor: Actor,
  question: Question,
  sector: PlanSector?,
  lesson_id: Str,
) -> Risk? {
  claim if db.is_valid() { succeeds }
  claim if succeeds {
    (result is not none) == is_risk(db, question.ticks, sector, lesson_id)
  }

  claim if succeeds and result is some(risk) {
    risk.advice.lesson.id == lesson_id and is_true_risk(db, question, sector, risk)
  }

  reasons = risks.reasons(db, question.ticks, lesson_id, risks.firm_signs(db, lesson_id))
  if reasons.is_empty() { return none }  // Most lessons stop here, and so need no digest.
  present = try basis.present(db, question.ticks, sector, lesson_id)
  Risk {
    basis: present,
    advice: advise(db, actor, question, lesson_id),
    reasons,
    contrary: evidence.side(db, actor, lesson_id, :contradicts),
    supporting_ids: dividers.cited_ids(db, lesson_id, :supports),
  }
}

// An old link may tick a circumstance that has since been retired or deleted, and that's ignored.
pub fn offered_ticks(db: State, ticked_ids: [Text]) -> List<Text> {
  claim result.all_distinct(id => id)
  claim every id: Text {
    result.has(id) == (ticked_ids.has(id) and db.circumstances.row(id)?.is_retired == false)
  }

  distinct(ticked_ids.filter(id => db.circumstances.get(id)?.is_retired == false))
}

fn ranked(take advice: List<Advice>) -> List<Advice> {
  claim is_permutation(result, (old advice).filter(it => count_matches(it) > 0))

  advice.retain(it => count_matches(it) > 0)
  advice.sort_by(it => (Int(it.fit), -count_matches(it)))
  advice
}

fn count_matches(advice: Advice) -> Int {
  advice.matching.supporting.size + advice.matching.contrary.size
}

fn advise(db: State, actor: Actor, question: Question, lesson_id: Str) -> Advice {
  claim if db.is_valid() and db.lessons.row(lesson_id) is not none { succeeds }
  claim if succeeds {
    result.lesson.id == lesson_id and is_true_advice(db, question, result)
  }

  claim if succeeds {
    (count_matches(result) > 0) == cites_a_match(db, question, lesson_id)
  }

  (supporting, other_supporting) = split_side(db, actor, question, lesson_id, :supports)
  (contrary, other_contrary) = split_side(db, actor, question, lesson_id, :contradicts)
  prove supporting.is_empty() or is_cited(db, lesson_id, :supports, supporting[0].project.id)
  prove contrary.is_empty() or is_cited(db, lesson_id, :contradicts, contrary[0].project.id)
  signs = dividers.signs_of(db, lesson_id)
  Advice {
    lesson: lessons.shown(db, lesson_id, access.lesson(db, lesson_id)),
    fit: fit_of(db, question, lesson_id),
    limits: limits.on_lesson(db, lesson_id),
    unchecked_dividers: dividers.unchecked_names(signs, :ordinary),
    unchecked_warnings: dividers.unchecked_names(signs, :exclusion),
    matching: Evidence { supporting, contrary },
    other_supporting,
    other_contrary,
  }
}

fn fit_of(db: State, question: Question, lesson_id: Str) -> Fit {
  claim is_true_fit(db, question, lesson_id, result)

  if db.limits_on(lesson_id).is_empty() { return :unlimited }
  if risks.broken_limit_ids(db, question.ticks, lesson_id).is_empty() { :within } else { :outside }
}

// Returns the projects that match, and how many don't. Those that have the most in common with the
// plan come first.
fn split_side(
  db: State,
  actor: Actor,
  question: Question,
  lesson_id: Str,
  stance: Stance,
) -> (List<Case>, Int) {
  claim if db.is_valid() { succeeds }
  claim if succeeds {
    accounts_for_side(db, question, lesson_id, stance, result.0, result.1)
  }

  cases = evidence.side(db, actor, lesson_id, stance)
  matching = cases
    .filter(case => matches(db, question, case.project.id))
    .sorted_by(case => -count_shared(db, question.ticks, case.project.id))
  others = cases.size - matching.size
  (matching, others)
}

fn matches(db: State, question: Question, project_id: Str) -> Bool {
  claim result == is_match(db, question, project_id)

  is_alike(count_shared(db, question.ticks, project_id), question.ticks.size, question.likeness)
}

fn count_shared(db: State, ticks: [Text], project_id: Str) -> Int {
  project = db.projects.get(project_id) else panic("a cited project isn't deleted")
  ticks.count(id => project.has(id))
}

fn is_alike(shared: Int, ticked: Int, likeness: Likeness) -> Bool {
  shared > 0 and match likeness {
    :at_least_one => true
    :most => shared > ticked / 2
    :all_of_them => shared == ticked
  }
}

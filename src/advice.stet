// What a planner is told about one lesson, whether or not it's a risk to their plan.
import ./access { Actor }
import ./dividers { is_cited }
import ./evidence { Evidence }
import ./lessons { Lesson }
import ./limits { Limit }
import ./matching { Question, accounts_for_side, cites_a_match, split_side }
import ./risks
import ./state { State }

// Where a plan stands with a lesson's limits.
pub type Fit = within | unlimited | outside

pub data Advice {
  lesson: Lesson,
  limits: List<Limit>,
  unchecked_dividers: List<Text>,
  unchecked_warnings: List<Text>,
  fit: Fit,
  matching: Evidence,
  // These count the cited projects that don't match, so that none goes unmentioned.
  other_supporting: Int,
  other_contrary: Int,
}

// ## What a planner is owed
// These are written in terms of the saved rows, and apart from the search below.

// A planner is never left thinking that a lesson covers them when they lack an ordinary limit, or
// tick an exclusion.
spec fn is_true_fit(db: State, question: Question, lesson_id: Str, fit: Fit) -> Bool {
  is_limited = any id: Text { db.limits.row((lesson_id, id)) is not none }
  breaks_one = any id: Text { risks.breaks_limit(db, question.ticks, lesson_id, id) }
  (fit is :outside) == breaks_one and (fit is not :unlimited) == is_limited
}

pub spec fn is_true_advice(db: State, question: Question, advice: Advice) -> Bool {
  id = advice.lesson.id
  accounts_for_side(
    db, question, id, :supports, advice.matching.supporting, advice.other_supporting,
  )
    and accounts_for_side(
      db, question, id, :contradicts, advice.matching.contrary, advice.other_contrary,
    )
    and limits.are_true_limits(db, id, advice.limits)
    and dividers.are_unchecked(db, id, :ordinary, advice.unchecked_dividers)
    and dividers.are_unchecked(db, id, :exclusion, advice.unchecked_warnings)
    and is_true_fit(db, question, id, advice.fit)
}

// ## Gathering it

pub fn advise(db: State, actor: Actor, question: Question, lesson_id: Str) -> Advice {
  claim if db.is_valid() and db.lessons.row(lesson_id) is not none { succeeds }
  claim if succeeds {
    result.lesson.id == lesson_id and is_true_advice(db, question, result)
  }

  claim if succeeds {
    (count_matches(result) > 0) == cites_a_match(db, question, lesson_id)
  }

  (supporting, other_supporting) = split_side(db, actor, question, lesson_id, :supports)
  (contrary, other_contrary) = split_side(db, actor, question, lesson_id, :contradicts)
  prove supporting.is_empty() or is_cited(db, lesson_id, :supports, supporting[0].project.id)
  prove contrary.is_empty() or is_cited(db, lesson_id, :contradicts, contrary[0].project.id)
  signs = dividers.signs_of(db, lesson_id)
  Advice {
    lesson: lessons.shown(db, lesson_id, access.lesson(db, lesson_id)),
    fit: fit_of(db, question, lesson_id),
    limits: limits.on_lesson(db, lesson_id),
    unchecked_dividers: dividers.unchecked_names(db, lesson_id, signs, :ordinary),
    unchecked_warnings: dividers.unchecked_names(db, lesson_id, signs, :exclusion),
    matching: Evidence { supporting, contrary },
    other_supporting,
    other_contrary,
  }
}

pub fn count_matches(advice: Advice) -> Int {
  advice.matching.supporting.size + advice.matching.contrary.size
}

fn fit_of(db: State, question: Question, lesson_id: Str) -> Fit {
  claim is_true_fit(db, question, lesson_id, result)

  if db.limits_on(lesson_id).is_empty() { return :unlimited }
  if risks.broken_limit_ids(db, question.ticks, lesson_id).is_empty() { :within } else { :outside }
}

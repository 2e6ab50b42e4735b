// Each function says whether a change from `before` to `after` keeps one rule. `State.rules` and
// `State.invariants` give the rules their names, and run them. In `all_changes`, `was` is none for
// a row that's being added, and `now` is none for one that's being removed.
import time
import server/saved_state { Tx }
import ./dividers
import ../share/names { is_plain, look_of }
import ./roles { Role }
import ./state { State }

fn has_role(tx: Tx, least: Role) -> Bool { tx.role >= least.rank() }

// The owner is none if there's no row.
fn is_own(tx: Tx, owner_id: Text?) -> Bool { owner_id is none or owner_id == tx.user_id }

pub fn names_are_own(before: State, after: State, tx: Tx) -> Bool {
  has_role(tx, :admin) or after.names.all_changes(before.names, (id, _, _) => id == tx.user_id)
}

// People who already share a name can keep it.
pub fn new_names_are_free(before: State, after: State) -> Bool {
  after.names.all_changes(before.names, (id, was, now) => {
    name = now else return true
    (was is some(earlier) and look_of(earlier) == look_of(name))
      or not after.is_name_taken(name, id)
  })
}

// A rule can't look inside a plan, so `plans.save` has its own claim.
pub fn new_names_are_plain(before: State, after: State) -> Bool {
  State { names, circumstances, projects, .. } = after
  names.all_new_values(before.names, name => name, name => is_plain(name))
    and circumstances.all_new_values(
      before.circumstances,
      it => it.wording.name,
      it => is_plain(it),
    )
    and projects.all_new_values(before.projects, it => it.facts.name, it => is_plain(it))
}

// ## Circumstances

pub fn list_is_kept_by_editors(before: State, after: State, tx: Tx) -> Bool {
  after.circumstances.all_changes(before.circumstances, (_, _, _) => has_role(tx, :editor))
}

pub fn used_circumstances_are_fixed(before: State, after: State) -> Bool {
  after.circumstances.all_changes(before.circumstances, (id, was, now) => {
    was is none or was?.wording == now?.wording or not before.is_in_use(id)
  })
}

// The caution that a project may not have been checked goes by this date. A later one would call
// checked projects unchecked, and an earlier one would hide that some aren't.
pub fn circumstances_are_dated(before: State, after: State, tx: Tx) -> Bool {
  after.circumstances.all_changes(before.circumstances, (_, was, now) => {
    present = now else return true
    earlier = was else return present.offered_since == tx.now
    has_joined = earlier.wording.name != present.wording.name
      or earlier.wording.meaning != present.wording.meaning
      or (earlier.is_retired and not present.is_retired)
    present.offered_since == if has_joined { tx.now } else { earlier.offered_since }
  })
}

// ## Projects

pub fn projects_keep_recorder(before: State, after: State, tx: Tx) -> Bool {
  after.projects.all_changes(before.projects, (_, was, now) => {
    now is none or now?.recorder_id == (was?.recorder_id else tx.user_id)
  })
}

pub fn projects_are_own_or_edited(before: State, after: State, tx: Tx) -> Bool {
  after.projects.all_changes(before.projects, (_, was, _) => {
    has_role(tx, :editor) or (is_own(tx, was?.recorder_id) and has_role(tx, :evaluator))
  })
}

pub fn projects_have_finished(before: State, after: State, tx: Tx) -> Bool {
  after.projects.all_new_values(
    before.projects,
    project => project.facts.finished_in,
    year => year <= time.date(tx.now).year,
  )
}

// Otherwise an author could untick a divider, retire it while it's not in use, and tick it again.
pub fn new_ticks_are_offered(before: State, after: State) -> Bool {
  after.projects.all_changes(before.projects, (_, was, now) => {
    project = now else return true
    project.facts.circumstance_ids.all(id => {
      after.circumstances.get(id)?.is_retired != true or (was is some(earlier) and earlier.has(id))
    })
  })
}

pub fn projects_use_the_list(before: State, after: State) -> Bool {
  after.projects.all_new_values(
    before.projects,
    project => project.facts.circumstance_ids,
    ids => ids.all(id => after.circumstances.has(id)),
  )
    and after.circumstances.all_changes(
      before.circumstances,
      (id, _, now) => now is not none or after.count_projects_with(id) == 0,
    )
}

// ## Lessons

pub fn lessons_are_own(before: State, after: State, tx: Tx) -> Bool {
  after.lessons.all_changes(before.lessons, (_, was, now) => {
    has_role(tx, :evaluator) and is_own(tx, was?.author_id) and is_own(tx, now?.author_id)
  })
}

pub fn cited_claims_are_fixed(before: State, after: State) -> Bool {
  after.lessons.all_changes(before.lessons, (id, was, now) => {
    lesson = was else return true
    now?.statement.claim == lesson.statement.claim
      or not before.is_cited_by_others(id, lesson.author_id)
  })
}

// ## Citations

pub fn citations_are_own(before: State, after: State, tx: Tx) -> Bool {
  after.citations.all_changes(before.citations, (_, was, now) => {
    has_role(tx, :evaluator) and is_own(tx, was?.citer_id) and is_own(tx, now?.citer_id)
  })
}

// This is the brief's own rule. It has to hold even if editors are one day allowed to change other
// people's citations. Evidence is a citation together with the project that it cites, and each
// circumstance in use, which that project either has or lacks.
pub fn contrary_evidence_stands(before: State, after: State, tx: Tx) -> Bool {
  citations_stand = after.citations.all_old_rows(before.citations, citation => {
    citation.finding.stance is :supports
      or citation.citer_id == tx.user_id
      or before.lessons.get(citation.lesson_id)?.author_id != tx.user_id
  })

  projects_stand = after.projects.all_changes(before.projects, (id, was, _) => {
    was is none or not before.is_cited_against(id, tx.user_id)
  })

  // The list's entry for such a circumstance can be brought back, and otherwise stays as it is.
  circumstances_stand = after.circumstances.all_changes(before.circumstances, (id, was, now) => {
    circumstance = was else return true
    (circumstance.is_retired and now?.wording == circumstance.wording)
      or not (before.is_in_use(id) and before.is_contradicted(tx.user_id))
  })

  citations_stand and projects_stand and circumstances_stand
}

pub fn citations_refer_to_the_book(before: State, after: State) -> Bool {
  State { citations, lessons, projects, .. } = after
  citations.all_new_values(before.citations, it => it.lesson_id, id => lessons.has(id))
    and citations.all_new_values(before.citations, it => it.project_id, id => projects.has(id))
    and lessons.all_changes(
      before.lessons,
      (id, _, now) => now is not none or citations.count_by(it => it.lesson, id) == 0,
    )
    and projects.all_changes(
      before.projects,
      (id, _, now) => now is not none or citations.count_by(it => it.project, id) == 0,
    )
}

// ## Limits

pub fn limits_are_set_by_editors(before: State, after: State, tx: Tx) -> Bool {
  after.limits.all_changes(before.limits, (_, _, now) => {
    has_role(tx, :editor) and is_own(tx, now?.editor_id)
  })
}

// This also stops an author from putting the limit in their own name, and lifting it afterward.
pub fn others_limits_stand(before: State, after: State, tx: Tx) -> Bool {
  after.limits.all_changes(before.limits, (key, was, _) => {
    is_own(tx, was?.editor_id) or before.lessons.get(key.0)?.author_id != tx.user_id
  })
}

pub fn new_limits_are_borne_out(before: State, after: State) -> Bool {
  after.limits.all_changes(before.limits, (key, _, now) => {
    (lesson_id, circumstance_id) = key
    limit = now else return true
    dividers.bears_out(after, lesson_id, circumstance_id, limit.kind)
  })
}

pub fn limits_refer_to_the_book(before: State, after: State) -> Bool {
  State { lessons, limits, .. } = after
  limits.all_changes(before.limits, (key, _, now) => now is none or lessons.has(key.0))
    and lessons.all_changes(
      before.lessons,
      (id, _, now) => now is not none or limits.count_under(id) == 0,
    )
}

// A planner can't tick a retired circumstance, so no plan could be within such a limit.
pub fn limits_are_offered(before: State, after: State) -> Bool {
  State { circumstances, limits, .. } = after
  limits.all_changes(
    before.limits,
    (key, _, now) => now is none or circumstances.get(key.1)?.is_retired == false,
  )
    and circumstances.all_changes(
      before.circumstances,
      (id, _, now) => now?.is_retired == false or not after.is_a_limit(id),
    )
}

// A limit is in its editor's name, so it has to stay on the words that they saw.
pub fn limited_claims_are_fixed(before: State, after: State, tx: Tx) -> Bool {
  after.lessons.all_changes(before.lessons, (id, was, now) => {
    was is none
      or was?.statement.claim == now?.statement.claim
      or not after.is_limited_by_others(id, tx.user_id)
  })
}

// ## History

pub fn history_only_grows(before: State, after: State, tx: Tx) -> Bool {
  after.history.all_changes(before.history, (key, was, now) => {
    (lesson_id, _) = key
    if was is none { is_own(tx, now?.actor_id) } else { not after.lessons.has(lesson_id) }
  })
}

// ## Plans

pub fn plans_are_own(before: State, after: State, tx: Tx) -> Bool {
  after.plans.all_changes(
    before.plans,
    (_, was, now) => is_own(tx, was?.owner) and is_own(tx, now?.owner),
  )
}

pub fn answers_are_own(before: State, after: State, tx: Tx) -> Bool {
  after.answers.all_changes(before.answers, (key, _, now) => {
    key.0 == tx.user_id and is_own(tx, now?.owner)
  })
}

pub fn answers_refer_to_plans(before: State, after: State) -> Bool {
  State { plans, answers, .. } = after
  answers.all_changes(before.answers, (key, _, now) => now is none or plans.has((key.0, key.1)))
    and plans.all_changes(
      before.plans,
      (key, _, now) => now is not none or answers.count_under(key) == 0,
    )
}

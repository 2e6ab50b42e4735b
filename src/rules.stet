// Each function says whether a change from `before` to `after` keeps one rule. `State.rules` and
// `State.invariants` give the rules their names, and run them. In `all_changes`, `was` is none for
// a row that's being added, and `now` is none for one that's being removed.
import time
import server/saved_state { Tx }
import ./roles { Role }
import ./state { State }

fn has_role(tx: Tx, least: Role) -> Bool { tx.role >= least.rank() }

// The owner is none if there's no row.
fn is_own(tx: Tx, owner_id: Text?) -> Bool { owner_id is none or owner_id == tx.user_id }

pub fn names_are_own(before: State, after: State, tx: Tx) -> Bool {
  has_role(tx, :admin) or after.names.all_changes(before.names, (id, _, _) => id == tx.user_id)
}

// ## Circumstances

pub fn list_is_kept_by_editors(before: State, after: State, tx: Tx) -> Bool {
  after.circumstances.all_changes(before.circumstances, (_, _, _) => has_role(tx, :editor))
}

pub fn used_circumstances_are_fixed(before: State, after: State) -> Bool {
  after.circumstances.all_changes(before.circumstances, (id, was, now) => {
    was is none or was?.wording == now?.wording or not before.is_in_use(id)
  })
}

// ## Projects

pub fn projects_keep_recorder(before: State, after: State, tx: Tx) -> Bool {
  after.projects.all_changes(before.projects, (_, was, now) => {
    now is none or now?.recorder_id == (was?.recorder_id else tx.user_id)
  })
}

pub fn projects_are_own_or_edited(before: State, after: State, tx: Tx) -> Bool {
  after.projects.all_changes(before.projects, (_, was, _) => {
    has_role(tx, :editor) or (is_own(tx, was?.recorder_id) and has_role(tx, :evaluator))
  })
}

pub fn projects_have_finished(before: State, after: State, tx: Tx) -> Bool {
  after.projects.all_new_values(
    before.projects,
    project => project.facts.finished_in,
    year => year <= time.date(tx.now).year,
  )
}

pub fn projects_use_the_list(before: State, after: State) -> Bool {
  after.projects.all_new_values(
    before.projects,
    project => project.facts.circumstance_ids,
    ids => ids.all(id => after.circumstances.has(id)),
  )
}

// ## Lessons

pub fn lessons_are_own(before: State, after: State, tx: Tx) -> Bool {
  after.lessons.all_changes(before.lessons, (_, was, now) => {
    has_role(tx, :evaluator) and is_own(tx, was?.author_id) and is_own(tx, now?.author_id)
  })
}

// The rules that every change has to keep, which `State.rules` runs. Each `proved require` has
// `stet prove` show that no mutation can break that rule, including any that's added later.
import time
import server/saved_state { Checks, Tx }
import ./roles { Role }
import ./state { State }

pub fn for_names(before: State, after: State, edit tx: Tx) {
  only_own = after.names.all_changes(before.names, (id, _, _) => id == tx.user_id)
  tx.guard_rule("only an admin sets someone else's name", only_own or tx.role >= Role.admin.rank())
}

pub fn for_circumstances(before: State, after: State, edit tx: Tx) {
  by_editor = after.circumstances.all_changes(
    before.circumstances,
    (_, _, _) => tx.role >= Role.editor.rank(),
  )
  kept_by_editor = tx.keeps_rule("only an editor changes the list of circumstances", by_editor)
  proved require kept_by_editor

  is_fixed = after.circumstances.all_changes(before.circumstances, (id, was, now) => {
    was is none or was?.wording == now?.wording or not before.is_in_use(id)
  })

  kept_fixed = tx.keeps_rule("a circumstance that's in use isn't reworded or deleted", is_fixed)
  proved require kept_fixed
}

pub fn for_projects(before: State, after: State, edit tx: Tx) {
  in_own_name = after.projects.all_changes(before.projects, (_, was, now) => {
    now is none or now?.recorder_id == (was?.recorder_id else tx.user_id)
  })

  kept_name = tx.keeps_rule("a project stays in the name of whoever recorded it", in_own_name)
  proved require kept_name

  is_permitted = after.projects.all_changes(before.projects, (_, was, _) => {
    is_own = was is none or was?.recorder_id == tx.user_id
    tx.role >= Role.editor.rank() or (is_own and tx.role >= Role.evaluator.rank())
  })

  kept_permitted = tx.keeps_rule("only its evaluator or an editor changes a project", is_permitted)
  proved require kept_permitted

  has_finished = after.projects.all_new_values(
    before.projects,
    project => project.facts.finished_in,
    year => year <= time.date(tx.now).year,
  )
  kept_finished = tx.keeps_rule("a project didn't finish in the future", has_finished)
  proved require kept_finished
}

pub fn for_references(before: State, after: State, edit checks: Checks) {
  are_listed = after.projects.all_new_values(
    before.projects,
    project => project.facts.circumstance_ids,
    ids => ids.all(id => after.circumstances.has(id)),
  )
  kept_listed = checks.keeps_rule("a project's circumstances are on the list", are_listed)
  proved require kept_listed
}

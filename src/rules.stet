// The rules that every change has to keep, which `State.rules` runs. Each `proved require` has
// `stet prove` show that no mutation can break that rule, including any that's added later.
import server/saved_state { Tx }
import ./roles { Role }
import ./state { State }

pub fn for_names(before: State, after: State, edit tx: Tx) {
  only_own = after.names.all_changes(before.names, (id, _, _) => id == tx.user_id)
  tx.guard_rule("only an admin sets someone else's name", only_own or tx.role >= Role.admin.rank())
}

pub fn for_circumstances(before: State, after: State, edit tx: Tx) {
  by_editor = after.circumstances.all_changes(
    before.circumstances,
    (_, _, _) => tx.role >= Role.editor.rank(),
  )
  kept_by_editor = tx.keeps_rule("only an editor changes the list of circumstances", by_editor)
  proved require kept_by_editor
}

// What the server saves. Rows are held in memory, and each change is synced to a log on disk before
// the reply is sent.
import server/members
import server/saved_state
import server/store { InMemory, Table }
import ./roles { Role }
import ./rows
import ./rules

pub type State {
  // By user id. Other people are shown these, and not email addresses.
  pub names: Table<Text, rows.UserName> = Table(),
  pub circumstances: Table<Text, rows.Circumstance, InMemory, rows.CircumstanceIndexes> = Table(),
  pub projects: Table<Text, rows.Project, InMemory, rows.ProjectIndexes> = Table(),
}

pub State is store.Tables

pub const database = saved_state.Database<State>.new()

// Users sign in with an email address that they've shown is theirs. Their session is in a cookie.
pub const store_options: saved_state.Options = saved_state.Options {
  members: members.Options {
    token_transport: :cookie,
    names: :confirmed_emails,
    top_role: Role.admin.rank(),  // This lets one admin remove another who has left.
  },
}

pub State is saved_state.Stored {
  keeps_members = true
  keeps_jobs = true
  staff_role = Role.admin.rank()  // Only an admin can call an export that takes `Staff`.

  // This runs after every change, whatever made it. If a rule is broken, nothing is saved.
  fn rules(before: State, after: State, edit tx: saved_state.Tx) {
    // A new table won't compile until it's listed here, as a reminder to give it rules.
    State { names: _, circumstances: _, projects: _ } = after

    rules.for_names(before, after, edit tx)
    rules.for_circumstances(before, after, edit tx)
    rules.for_projects(before, after, edit tx)
  }

  // This does too, and a new release also tests it on the rows that it starts with.
  fn invariants(before: State, after: State, edit checks: saved_state.Checks) {
    rules.for_references(before, after, edit checks)
  }
}

// ## Questions that both the rules and the mutations ask

pub fn State.count_projects_with(self, circumstance_id: Str) -> Int {
  @projects.count_by(it => it.circumstance, circumstance_id)
}

pub fn State.is_in_use(self, circumstance_id: Str) -> Bool {
  @count_projects_with(circumstance_id) > 0
}

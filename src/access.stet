// Who may do what. Every test of who the user is belongs in this file. A mutation asks before it
// acts, and a query asks the same function, so the page offers only what the server would allow.
import calls
import server/backend { Tx, User }
import ./roles { Role }

// Whoever is asking.
pub type Actor { id: Text, rank: Int }

pub fn reader(user: User) -> Actor { Actor { id: user.id, rank: user.role } }

// A mutation's actor comes from its transaction, since that's who the rules are proved about.
pub fn writer(tx: Tx) -> Actor { Actor { id: tx.user_id, rank: tx.role } }

pub fn Actor.is_at_least(self, role: Role) -> Bool { @rank >= role.rank() }

pub fn Actor.check_editor(self) {
  if not @is_at_least(:editor) { fail calls.forbidden("Only an editor can do that.") }
}

// Proves that saved plans and answers make no difference to what the book's queries send, or to
// their refusals. Nothing calls this code. The queries in plans.stet and answers.stet do read them,
// and have their own claims.
import calls { CallError }
import error
import server/backend { User }
import server/private_rows { Private }
import server/store { Table }
import ../share/sectors { PlanSector }
import ./account
import ./book
import ./circumstances
import ./lessons
import ./matching { Likeness }
import ./planning
import ./projects
import ./rows { Answer, Plan }
import ./state { State }
import ./ticking

// Add a case for each new query.
pub type Query =
  | me
  | contents
  | circumstances
  | usage
  | lesson(id: Text)
  | projects
  | project(id: Text)
  | profile(id: Text?)
  | checklist(circumstance_id: Text)
  | briefing(ticked_ids: List<Text>, likeness: Likeness, sector: PlanSector?)

pub fn plans_change_no_reply(
  db: State,
  other_plans: Table<(Text, Text), Private<Plan>>,
  other_answers: Table<(Text, Text, Text), Private<Answer>>,
  user: User,
  query: Query,
) -> ProofOnly<Bool> fails nothing {
  claim result

  var other = copy db

  // allow(lost-edit): this book is only for comparing.
  other.plans = copy other_plans
  other.answers = copy other_answers
  match query {
    :me => agree(db, other, it => account.me(user, it))
    :contents => agree(db, other, it => book.contents(user, it))
    :circumstances => agree(db, other, it => circumstances.list(user, it))
    :usage => agree(db, other, it => circumstances.usage(user, it))
    :lesson(id) => agree(db, other, it => lessons.one(user, it, id))
    :projects => agree(db, other, it => projects.list(user, it))
    :project(id) => agree(db, other, it => projects.one(user, it, id))
    :profile(id) => agree(db, other, it => projects.profile(user, it, id))
    :checklist(id) => agree(db, other, it => ticking.checklist(user, it, id))
    :briefing(ids, likeness, sector) =>
      agree(db, other, it => planning.briefing(user, it, ids, likeness, sector))
  }
}

type Outcome<T> = replied(T) | refused(CallError) | failed(error.Error)

fn agree<T>(
  one: State,
  other: State,
  ask: fn(State) -> T fails CallError | error.Error,
) -> ProofOnly<Bool> {
  (first, second) = (outcome(one, ask), outcome(other, ask))
  proof_only(identical(first, second))
}

fn outcome<T>(db: State, ask: fn(State) -> T fails CallError | error.Error) -> Outcome<T> {
  :replied(ask(db) catch e {
    return match e {
      CallError(refusal) => :refused(refusal)
      error.Error(failure) => :failed(failure)
    }
  })
}

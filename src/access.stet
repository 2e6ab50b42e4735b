// Who may do what. Every test of who the user is belongs in this file. A mutation asks before it
// acts, and a query asks the same function, so the page offers only what the server would allow.
import calls
import server/backend { Staff, Tx, User }
import server/private_rows { Private }
import ./roles { Role }
import ./rows { Answer, Citation, Lesson, Limit, Plan, Project }
import ./state { State }

// Whoever is asking.
pub type Actor { id: Text, rank: Int }

pub fn reader(user: User) -> Actor { Actor { id: user.id, rank: user.role } }

// A mutation's actor comes from its transaction, since that's who the rules are proved about.
pub fn writer(tx: Tx) -> Actor { Actor { id: tx.user_id, rank: tx.role } }

pub fn Actor.is_at_least(self, role: Role) -> Bool { @rank >= role.rank() }

pub fn Actor.check_editor(self) {
  if not @is_at_least(:editor) { fail calls.forbidden(only_editors) }
}

pub fn Actor.check_evaluator(self) {
  if not @is_at_least(:evaluator) { fail calls.forbidden(only_evaluators) }
}

const only_editors = "Only an editor can do that."
const only_evaluators = "Only an evaluator can do that. An admin can make you one."

// ## Accounts

pub fn may_change_account(admin: Staff, id: Str) -> Bool { id != admin.id }

// ## Circumstances

// A retired circumstance isn't compared, and is ignored in a plan. So by retiring one, an author
// could hide what a contrary project has, or what it lacks. It's no use asking whether this one is
// a clean divider now, since they can change that with their own citations, and change it back.
pub fn Actor.check_may_retire(self, db: State, id: Str) {
  if db.is_in_use(id) and db.is_contradicted(@id) {
    fail calls.forbidden(
      "That could hide someone else's evidence against a lesson of yours, so another editor has to retire it."
    )
  }
}

// ## Projects

// Everyone who is signed in may read every project.
pub fn project(db: State, id: Str) -> Project {
  db.projects.get(id) else fail calls.not_found("That project isn't in the book.")
}

// Returns why they may not correct or delete this project, or none if they may.
pub fn Actor.project_refusal(self, db: State, id: Str, saved: Project) -> Str? {
  if not @is_at_least(:evaluator) { return only_evaluators }
  if saved.recorder_id != @id and not @is_at_least(:editor) {
    return "Only the evaluator who recorded a project, or an editor, can change it."
  }

  if @is_contradicted_by(db, id) {
    return "Someone else has cited this project against a lesson of yours, so you can't change it."
  }

  none
}

pub fn Actor.is_contradicted_by(self, db: State, project_id: Str) -> Bool {
  db.is_cited_against(project_id, @id)
}

pub fn Actor.project_to_change(self, db: State, id: Str) -> Project {
  saved = project(db, id)
  if @project_refusal(db, id, saved) is some(reason) { fail calls.forbidden(reason) }
  saved
}

// ## Lessons

// Everyone who is signed in may read every lesson.
pub fn lesson(db: State, id: Str) -> Lesson {
  db.lessons.get(id) else fail calls.not_found("That lesson isn't in the book.")
}

pub fn Actor.lesson_refusal(self, saved: Lesson) -> Str? {
  if saved.author_id != @id { return "Only its author can change a lesson." }
  if not @is_at_least(:evaluator) { return only_evaluators }
  none
}

pub fn Actor.lesson_to_change(self, db: State, id: Str) -> Lesson {
  saved = lesson(db, id)
  if @lesson_refusal(saved) is some(reason) { fail calls.forbidden(reason) }
  saved
}

// ## Citations

pub fn Actor.citation_refusal(self, saved: Citation) -> Str? {
  if saved.citer_id != @id {
    return "Only the person who entered a citation can change it."
  }

  if not @is_at_least(:evaluator) { return only_evaluators }
  none
}

pub fn Actor.citation_to_change(self, db: State, id: Str) -> Citation {
  saved = db.citations.get(id) else fail calls.not_found("That citation has been withdrawn.")
  if @citation_refusal(saved) is some(reason) { fail calls.forbidden(reason) }
  saved
}

// ## Limits

// Returns why they may not lift this limit, or none if they may.
pub fn Actor.limit_refusal(self, db: State, lesson_id: Str, saved: Limit) -> Str? {
  if not @is_at_least(:editor) { return only_editors }
  if db.lessons.get(lesson_id)?.author_id == @id and saved.editor_id != @id {
    return "Someone else put that limit on your lesson, so another editor has to lift it."
  }

  none
}

// ## Plans

// Returns none if the row is someone else's.
pub fn own<T>(user: User, stored: Private<T>) -> read T? {
  from stored

  claim (result is not none) == (stored.owner == user.id)

  stored.read(private_rows.read_as(user.id))
}

const no_such_plan = "You have no such plan."

pub fn plan(db: State, user: User, id: Str) -> Plan {
  stored = db.plans.get((user.id, id)) else fail calls.not_found(no_such_plan)
  own(user, stored) else fail calls.not_found(no_such_plan)
}

pub fn Actor.plan_key(self, db: State, id: Str) -> (Text, Text) {
  if db.plans.get((@id, id))?.owner != @id { fail calls.not_found(no_such_plan) }
  (@id, id)
}

// Returns none if they haven't answered that lesson on that plan.
pub fn answer(db: State, user: User, plan_id: Str, lesson_id: Str) -> Answer? {
  stored = try db.answers.get((user.id, plan_id, lesson_id))
  own(user, stored)
}

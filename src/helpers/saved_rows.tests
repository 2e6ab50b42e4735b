// Rows and states built by hand, for the tests that need no server.
import server/saved_state
import ../../share/wordings { Wording }
import ../roles { Role }
import ../rows {
  Circumstance, Citation, Deed, Event, Finding, Lesson, Limit, Project, Stance, Statement,
}
import ../state { State }
import ./actions { facts_of }

pub fn circumstance(name: Str) -> Circumstance {
  Circumstance {
    wording: Wording { name, meaning: "", theme: :setting },
    offered_since: Moment.epoch(),
  }
}

pub fn project(
  name: Str,
  recorder_id: Str,
  circumstance_id: Str = "rural",
  year: Int = 1970,
) -> Project {
  Project {
    recorder_id,
    facts: facts_of(name, [circumstance_id], year: year),
    saved_at: Moment.epoch(),
  }
}

pub fn lesson(author_id: Str, text: Str = "Fees help") -> Lesson {
  statement = Statement { claim: text, sector: :water, reasoning: "" }
  Lesson { author_id, statement, written_at: Moment.epoch() }
}

pub fn citation(
  project_id: Str,
  citer_id: Str,
  stance: Stance,
  lesson_id: Str = "fees",
) -> Citation {
  Citation { lesson_id, project_id, citer_id, finding: Finding { stance, note: "It did." } }
}

pub fn event(actor_id: Str) -> Event { Event { actor_id, at: Moment.epoch(), deed: :wrote } }

pub fn record(edit book: State, actor_id: Str, deed: Deed, lesson_id: Str = "fees") {
  book.history.put((lesson_id, "{book.history.size() + 1}"), Event { ..event(actor_id), deed })
}

pub fn retire(edit book: State, editor_id: Str, id: Str) {
  book.circumstances.put(id, Circumstance { ..circumstance(id), is_retired: true })
  record(edit book, editor_id, :retired(id))
}

// Ann recorded the projects and wrote the lesson. She cites the wells for it, and Bo cites the
// pumps against it.
pub fn fees_state() -> State {
  var book = State {}
  for id in ["rural", "local", "unused"] { book.circumstances.put(id, circumstance(id)) }
  book.projects.put("wells", project("wells", "ann", "local"))
  for id in ["pumps", "uncited"] { book.projects.put(id, project(id, "ann")) }
  book.lessons.put("fees", lesson("ann"))
  book.citations.put("for", citation("wells", "ann", :supports))
  book.citations.put("against", citation("pumps", "bo", :contradicts))
  book.history.put(("fees", "1"), event("ann"))
  book
}

// Here both citations are Ann's own, and Ed has limited her lesson.
pub fn limited_state() -> State {
  var book = fees_state()
  book.citations.put("against", citation("pumps", "ann", :contradicts))
  book.limits.put(("fees", "local"), Limit { editor_id: "ed", reason: "" })
  book
}

// Returns the name of the first rule that this edit of `fees_state()` breaks, or "".
pub fn broken_by(user_id: Str, role: Role, make_edit: fn(edit State)) -> Text {
  broken_in(fees_state(), user_id, role, make_edit)
}

pub fn broken_in(before: State, user_id: Str, role: Role, make_edit: fn(edit State)) -> Text {
  var after = copy before, tx = saved_state.fake_tx(user_id, Moment.epoch(), role.rank())
  make_edit(edit after)
  saved_state.run_rules(before, after, edit tx)
  if tx.broken_rule is some(rule) { "{rule.text()}" } else { "" }
}

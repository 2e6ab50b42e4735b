// These tests break each rule on purpose. The mutations never do, so nothing else would notice if a
// rule were weakened or removed.
import ./rows { Circumstance, Wording }

fn circumstance(name: Str) -> Circumstance {
  Circumstance { wording: Wording { name, meaning: "", theme: :setting }, added_at: Moment.epoch() }
}

fn sample_book() -> State {
  var book = State {}
  for id in ["rural", "local", "unused"] { book.circumstances.put(id, circumstance(id)) }
  book
}

// Returns the name of the first rule that this edit of the sample book breaks, or "".
fn broken_by(user_id: Str, role: Role, make_edit: fn(edit State)) -> Text {
  before = sample_book()
  var after = copy before, tx = saved_state.fake_tx(user_id, Moment.epoch(), role.rank())
  make_edit(edit after)
  saved_state.run_rules(before, after, edit tx)
  if tx.broken_rule is some(rule) { "{rule.text()}" } else { "" }
}

test "only an admin sets someone else's name" {
  expect broken_by("ann", :planner, book => book.names.put("ann", "Ann")) == ""
  expect broken_by("bo", :admin, book => book.names.put("ann", "Ann")) == ""
  expect broken_by("bo", :editor, book => book.names.put("ann", "Ann")).contains("only an admin")
}

test "only an editor changes the list of circumstances" {
  expect broken_by("ed", :editor, book => book.circumstances.remove("unused")) == ""
  expect broken_by("bo", :evaluator, book => book.circumstances.remove("unused"))
    .contains("only an editor")
}

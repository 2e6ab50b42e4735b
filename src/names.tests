import calls { CallError, Edit, Seen }
import server/backend { fake_user }
import server/saved_state
import ./account
import ./circumstances
import ./plans { ticks }
import ./projects { facts_of }
import ./roles { Role }
import ./rows { Wording }
import ./rules { project, sample_book }
import ./state { State }

// What can be typed or pasted into a name without changing how it looks.
const gaps: List<Text> = [" ", "  ", "\t", "\n", "\u{a0}", "\u{202f}"]
const unseen: List<Text> = ["\u{ad}", "\u{200b}", "\u{200d}", "\u{200e}", "\u{2060}", "\u{fe0f}"]

data Insertion { place: u8, choice: u8 }
type Insertions = List<Insertion> where it.size <= 8

fn disguised(name: Str, gap: u8, insertions: [Insertion]) -> Text {
  var pieces = name.bytes.map(c => if c == ' ' { gaps[gap % gaps.size] } else { "{Char(c)}" })
  for it in insertions {
    pieces.insert(it.place % (pieces.size + 1), unseen[it.choice % unseen.size])
  }

  pieces.join("")
}

fn wording_of(name: Str) -> Wording { Wording { name, meaning: "", theme: :setting } }

test "no circumstance, project or plan gets a name that looks like another's" (
  gap: u8,
  insertions: Insertions,
) {
  var db = State {}, tx = saved_state.fake_tx("ed", Clock.now(), Role.editor.rank())
  (name, twin, other) = ("Hill farms", disguised("Hill farms", gap, insertions), "Hillfarms")

  seen = Seen.of(circumstances.all(db))
  _ = projects.record(edit db, edit tx, seen, facts_of(twin, []))
  project_id = projects.record(edit db, edit tx, seen, facts_of(other, []))
  correction = Edit.of(facts_of(other, []), facts_of(name, []))
  expect projects.record(edit db, edit tx, seen, facts_of(name, [])) fails CallError(e)
    and e.field == "name"
  expect projects.correct(edit db, edit tx, seen, project_id, correction) fails CallError(e)
    and e.field == "name"

  _ = circumstances.add(edit db, edit tx, wording_of(name))
  other_id = circumstances.add(edit db, edit tx, wording_of(other))
  rewording = Edit.of(wording_of(other), wording_of(twin))
  expect circumstances.add(edit db, edit tx, wording_of(twin)) fails CallError(e)
    and e.field == "name"
  expect circumstances.reword(edit db, edit tx, other_id, rewording) fails CallError(e)
    and e.field == "name"

  for free in [name, other] {
    _ = plans.save(fake_user("ed"), edit db, edit tx, ticks([]), none, free)
  }

  expect plans.save(fake_user("ed"), edit db, edit tx, ticks([]), none, twin) fails CallError(e)
    and e.field == "name"
}

test "no account gets a name that looks like another person's, unless it has it already" (
  gap: u8,
  insertions: Insertions,
) {
  var db = State {}
  twin = disguised("bo LIND", gap, insertions)
  account.give_name(edit db, "bo", "Bo Lind")
  account.give_name(edit db, "other", "Bolind")
  for id in ["new", "other"] { expect account.give_name(edit db, id, twin) fails _ }

  db.names.put("namesake", "Bo Lind")
  account.give_name(edit db, "namesake", twin)
}

test "a project that already has a lookalike can still be corrected" {
  var db = sample_book(), tx = saved_state.fake_tx("ed", Clock.now(), Role.editor.rank())
  twin = project("Hill  farms", "ed")
  db.projects.put("first", project("Hill farms", "ed"))
  db.projects.put("twin", twin)
  (seen, facts) = (Seen.of(circumstances.all(db)), facts_of(twin.facts.name, []))
  expect projects.correct(edit db, edit tx, seen, "twin", Edit.of(twin.facts, facts)) == facts
}

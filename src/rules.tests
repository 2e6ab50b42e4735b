// These tests break each rule on purpose. The mutations never do, so nothing else would notice if a
// rule were weakened or removed.
import server/private_rows { Private }
import ../share/wordings { Wording }
import ./rows { Answer, Basis, Circumstance, Finding, Limit, Plan }
import ./helpers/saved_rows {
  broken_by, broken_in, circumstance, citation, event, fees_state, lesson, limited_state, project,
  record, retire,
}

test "only an admin sets someone else's name" {
  expect broken_by("ann", :planner, book => book.names.put("ann", "Ann")) == ""
  expect broken_by("bo", :admin, book => book.names.put("ann", "Ann")) == ""
  expect broken_by("bo", :editor, book => book.names.put("ann", "Ann")).contains("only an admin")
}

test "no account is given another person's name, but those who share one keep it" {
  var before = fees_state()
  for (id, name) in [("ann", "Ann"), ("bo", "Bo"), ("other bo", "Bo")] {
    before.names.put(id, name)
  }

  expect broken_in(before, "ed", :admin, book => book.names.put(each("new", "ann"), " BO"))
    == "no account is given another person's name"
  expect broken_in(before, "ed", :admin, book => book.names.put("bo", " BO")) == ""
}

test "no new or changed name has a character that could disguise it, but a saved one may" {
  (rule, name) = ("no new or changed name has a character that could disguise it", "Ed\u{2800}")
  id = each("new", "unused", "uncited")
  expect broken_by("ann", :admin, book => book.names.put(id, name)) == rule
  expect broken_by("ann", :admin, book => book.circumstances.put(id, circumstance(name))) == rule
  expect broken_by("ann", :admin, book => book.projects.put(id, project(name, "ann"))) == rule

  var before = fees_state()
  before.projects.put(id, project(name, "ann"))
  corrected = project(name, "ann", year: 1969)
  expect broken_in(before, "ann", :admin, book => book.projects.put(id, corrected)) == ""
}

test "a circumstance is dated just when it's added, given new words or brought back" {
  (now, earlier, unused) = (Moment.epoch(), Moment.epoch() - 1h, circumstance("unused"))
  was = Circumstance { ..unused, offered_since: earlier }
  retired = Circumstance { ..was, is_retired: true }
  (from, to, has_joined) = each<(Circumstance?, Circumstance, Bool)>(
    (none, was, true),
    (was, Circumstance { ..was, wording: Wording { ..was.wording, name: "new" } }, true),
    (was, Circumstance { ..was, wording: Wording { ..was.wording, meaning: "New." } }, true),
    (retired, was, true),
    (was, retired, false),
    (was, Circumstance { ..was, wording: Wording { ..was.wording, theme: :money } }, false),
  )

  var before = State {}
  if from is some(saved) { before.circumstances.put("unused", saved) }
  offered_since = each(now, earlier)
  dated = Circumstance { ..to, offered_since }
  broken = broken_in(before, "ed", :editor, book => book.circumstances.put("unused", dated))
  expect if has_joined == (offered_since == now) {
    broken == ""
  } else {
    broken.contains("is dated")
  }
}

test "only an editor changes the list of circumstances" {
  expect broken_by("ed", :editor, book => book.circumstances.remove("unused")) == ""
  expect broken_by("bo", :evaluator, book => book.circumstances.remove("unused"))
    .contains("only an editor")
}

test "a circumstance that's in use isn't reworded or deleted" {
  expect broken_by("ed", :admin, book => book.circumstances.put("unused", circumstance("urban")))
    == ""
  expect broken_by("ed", :admin, book => book.circumstances.put("rural", circumstance("urban")))
    .contains("in use")
  expect broken_by("ed", :admin, book => book.circumstances.remove("rural")).contains("in use")
}

test "a project stays in its recorder's name, and only they or an editor change it" {
  corrected = project("uncited", "ann", "local")
  expect broken_by("ann", :evaluator, book => book.projects.put("uncited", corrected)) == ""
  expect broken_by("ed", :editor, book => book.projects.put("uncited", corrected)) == ""
  expect broken_by("bo", :evaluator, book => book.projects.put("uncited", corrected))
    .contains("only its evaluator")
  expect broken_by("pat", :planner, book => book.projects.put("new", project("new", "pat")))
    .contains("only its evaluator")
  expect broken_by("ed", :editor, book => book.projects.put("new", project("new", "bo")))
    .contains("stays in the name")
  expect broken_by("ed", :editor, book => book.projects.put("uncited", project("uncited", "ed")))
    .contains("stays in the name")
}

test "a project has finished, and its circumstances are on the list" {
  (unfinished, unlisted) = (project("new", "bo", year: 1971), project("new", "bo", "lunar"))
  expect broken_by("bo", :evaluator, book => book.projects.put("new", unfinished))
    .contains("future")
  expect broken_by("bo", :evaluator, book => book.projects.put("new", unlisted))
    .contains("on the list")
}

test "a project keeps a retired circumstance, but doesn't gain one" {
  var before = fees_state()
  retire(edit before, "ed", "rural")
  rural = project("new", "ann", "rural")
  expect broken_in(before, "ann", :editor, book => book.projects.put("uncited", rural)) == ""
  expect broken_in(before, "ann", :editor, book => book.projects.put(each("new", "wells"), rural))
    == "a project doesn't gain a retired circumstance"
}

test "only an evaluator writes a lesson, and only they change it" {
  rule = "only an evaluator writes a lesson, and only they change it"
  expect broken_by("bo", :evaluator, book => {
    book.lessons.put("new", lesson("bo"))
    record(edit book, "bo", :wrote, "new")
  }) == ""

  expect broken_by("pat", :planner, book => book.lessons.put("new", lesson("pat"))) == rule
  expect broken_by("ed", :admin, book => book.lessons.put("new", lesson("bo"))) == rule
  expect broken_by(each("ann", "ed"), :admin, book => book.lessons.put("fees", lesson("ed")))
    == rule
}

test "an author never alters someone else's contrary evidence, even as an admin" {
  rule = "an author never alters someone else's contrary evidence"
  (turned, corrected) = (citation("pumps", "bo", :supports), project("pumps", "ann", "local"))
  expect broken_by("ann", :admin, book => book.citations.remove("against")) == rule
  expect broken_by("ann", :admin, book => book.citations.put("against", turned)) == rule
  expect broken_by("ann", :admin, book => book.projects.put("pumps", corrected)) == rule
  expect broken_by("ann", :admin, book => book.projects.remove("pumps")) == rule
  expect broken_by("ed", :editor, book => {
    book.projects.put("pumps", corrected)
    record(edit book, "ed", :corrected("pumps", ["local"], ["rural"]))
  }) == ""

  expect broken_by("bo", :evaluator, book => {
    book.citations.put("against", turned)
    record(edit book, "bo", :revised("pumps", Finding { ..turned.finding, stance: :contradicts }))
  }) == ""
}

test "an author retires neither a contrary project's circumstance nor the divider that it shows" {
  id = each("rural", "local")
  expect broken_by("ann", :admin, book => retire(edit book, "ann", id))
    .contains("an author never alters")
  expect broken_by("ed", :editor, book => retire(edit book, "ed", id)) == ""
  expect broken_by("ann", :editor, book => retire(edit book, "ann", "unused")) == ""
}

test "only an evaluator enters a citation, and only they change it" {
  rule = "only an evaluator enters a citation, and only they change it"
  by_bo = citation("uncited", "bo", :supports)
  expect broken_by("bo", :evaluator, book => {
    book.citations.put("new", by_bo)
    record(edit book, "bo", :cited("uncited", :supports))
  }) == ""

  expect broken_by("bo", :planner, book => book.citations.put("new", by_bo)) == rule
  expect broken_by("ed", :admin, book => book.citations.put("new", by_bo)) == rule
  expect broken_by("ed", :admin, book => book.citations.remove(each("for", "against"))) == rule
}

test "a lesson that others have cited isn't reworded or deleted" {
  rule = "a lesson that others have cited isn't reworded or deleted"
  expect broken_by("ann", :admin, book => book.lessons.put("fees", lesson("ann", "No"))) == rule
  expect broken_by("ann", :admin, book => book.lessons.remove("fees")) == rule
}

test "a citation's lesson and project are in the book" {
  rule = "a citation's lesson and project are in the book"
  stray = each(citation("lost", "bo", :supports), citation("wells", "bo", :supports, "lost"))
  expect broken_by("bo", :evaluator, book => {
    book.citations.put("new", stray)
    record(edit book, "bo", :cited(stray.project_id, :supports), stray.lesson_id)
  }) == rule

  expect broken_by("ed", :editor, book => book.projects.remove("wells")) == rule
}

test "only an editor adds a limit, in their own name, and it has to be a clean divider" {
  limit = Limit { editor_id: "ed", reason: "" }
  expect broken_by("ed", :editor, book => {
    book.limits.put(("fees", "local"), limit)
    record(edit book, "ed", :limited("local"))
  }) == ""

  expect broken_by("ed", :evaluator, book => book.limits.put(("fees", "local"), limit))
    .contains("only an editor")
  expect broken_by("al", :editor, book => book.limits.put(("fees", "local"), limit))
    .contains("own name")
  expect broken_by("ed", :editor, book => book.limits.put(("fees", each("rural", "unused")), limit))
    .contains("clean divider")
}

test "an exclusion has to be a warning sign when it's added" {
  exclusion = Limit { editor_id: "ed", reason: "", kind: :exclusion }
  id = each("rural", "local", "unused")
  broken = broken_by("ed", :editor, book => {
    book.limits.put(("fees", id), exclusion)
    record(edit book, "ed", :excluded(id))
  })

  expect if id == "rural" { broken == "" } else { broken.contains("warning sign") }
}

test "an author never lifts or takes over someone else's limit, even as an admin" {
  rule = "an author never lifts someone else's limit on their lesson"
  key: (Text, Text) = ("fees", "local")
  own = Limit { editor_id: "ann", reason: "" }
  var before = limited_state()
  expect broken_in(before, "ann", :admin, book => book.limits.remove(key)) == rule
  expect broken_in(before, "ann", :admin, book => book.limits.put(key, own)) == rule

  lifter = each("ann", "ed", "al")
  if lifter == "ann" { before.limits.put(key, own) }
  expect broken_in(before, lifter, :editor, book => {
    book.limits.remove(key)
    record(edit book, lifter, :lifted("local"))
  }) == ""
}

test "a claim isn't reworded under someone else's limit" {
  expect broken_in(
    limited_state(),
    "ann",
    :admin,
    book => book.lessons.put("fees", lesson("ann", "No")),
  ) == "a claim isn't reworded under someone else's limit"
}

test "a limit's lesson is in the book" {
  var before = limited_state()
  for id in ["for", "against"] { before.citations.remove(id) }
  before.limits.put(("fees", "local"), Limit { editor_id: "ann", reason: "" })
  expect broken_in(before, "ann", :editor, book => book.lessons.remove("fees"))
    == "a limit's lesson is in the book"
}

test "a limit's circumstance isn't retired, whichever comes first" {
  rule = "a limit's circumstance is on the list, and isn't retired"
  expect broken_in(limited_state(), "ed", :editor, book => retire(edit book, "ed", "local")) == rule

  var before = fees_state()
  retire(edit before, "ed", "local")
  limit = Limit { editor_id: "ed", reason: "" }
  expect broken_in(before, "ed", :editor, book => {
    book.limits.put(("fees", "local"), limit)
    record(edit book, "ed", :limited("local"))
  }) == rule
}

test "a lesson's history is only added to, in one's own name" {
  rule = "a lesson's history is only added to, in one's own name"
  expect broken_by("ed", :admin, book => book.history.put(("fees", "2"), event("ed"))) == ""
  expect broken_by("ed", :admin, book => book.history.put(("fees", "2"), event("bo"))) == rule
  expect broken_by("ed", :admin, book => book.history.put(("fees", "1"), event("ed"))) == rule
  expect broken_by("ann", :admin, book => book.history.remove(("fees", "1"))) == rule
}

test "only its owner saves, takes over or deletes a plan" {
  rule = "only its owner saves or deletes a plan"
  key: (Text, Text) = ("pat", "1")
  plan = Plan { name: "Northern wells", circumstance_ids: [] }
  expect broken_by("pat", :planner, book => book.plans.put(key, Private("pat", plan))) == ""
  expect broken_by("ed", :admin, book => book.plans.put(key, Private("pat", plan))) == rule

  var before = fees_state()
  before.plans.put(key, Private("pat", plan))
  expect broken_in(before, "pat", :planner, book => book.plans.remove(key)) == ""
  expect broken_in(before, "ed", :admin, book => book.plans.remove(key)) == rule
  expect broken_in(before, "ed", :admin, book => book.plans.put(key, Private("ed", plan))) == rule
}

test "only its owner saves or removes an answer, and it goes with its plan" {
  rule = "only its owner saves or removes an answer"
  key: (Text, Text, Text) = ("pat", "1", "fees")
  basis = Basis { claim: "Fees help", reasons_digest: "", citations_digest: "" }
  answer = Answer { text: "By contract.", basis }
  (pats, eds) = (Private("pat", answer), Private("ed", answer))
  expect broken_by("pat", :planner, book => book.answers.put(key, pats))
    == "an answer's plan is saved"

  var before = fees_state()
  before.plans.put(("pat", "1"), Private("pat", Plan { name: "Wells", circumstance_ids: [] }))
  expect broken_in(before, "pat", :planner, book => book.answers.put(key, pats)) == ""
  expect broken_in(before, "pat", :planner, book => book.answers.put(key, eds)) == rule
  expect broken_in(before, "ed", :admin, book => book.answers.put(key, pats)) == rule

  before.answers.put(key, pats)
  expect broken_in(before, "pat", :planner, book => book.answers.remove(key)) == ""
  expect broken_in(before, "ed", :admin, book => book.answers.remove(key)) == rule
  expect broken_in(before, "ed", :admin, book => book.answers.put(key, eds)) == rule
  expect broken_in(before, "pat", :planner, book => book.plans.remove(("pat", "1")))
    == "an answer's plan is saved"
}

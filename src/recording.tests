import ./roles { Role }
import ./rows { Circumstance, Finding, Lesson, Limit, Statement }
import ./helpers/saved_rows {
  broken_by, broken_in, circumstance, citation, fees_state, lesson, limited_state, project, record,
}

// The edit has to pass with this deed, and be refused with none, with another, with one on another
// lesson, or with one that was there already.
fn expect_needs(before: State, user_id: Str, deed: Deed, make_edit: fn(edit State)) {
  for (recorded, lesson_id) in [(deed, "fees"), (Deed.lifted("other"), "fees"), (deed, "other")] {
    broken = broken_in(before, user_id, Role.editor, book => {
      make_edit(edit book)
      record(edit book, user_id, recorded, lesson_id)
    })

    if recorded == deed and lesson_id == "fees" {
      expect broken == ""
    } else {
      expect broken.ends_with("is recorded in the history")
    }
  }

  var with_old_deed = copy before
  record(edit with_old_deed, user_id, deed)
  for start in [copy before, with_old_deed] {
    expect broken_in(start, user_id, :editor, make_edit).ends_with("is recorded in the history")
  }
}

test "writing or rewording a claim is recorded" {
  var before = State {}
  expect_needs(before, "ann", :wrote, book => book.lessons.put("fees", lesson("ann")))
  before.lessons.put("fees", lesson("ann", "Fees harm"))
  expect_needs(
    before,
    "ann",
    :reworded("Fees harm"),
    book => book.lessons.put("fees", lesson("ann")),
  )
}

test "a change to the reasoning or the sector is recorded, with what it was" {
  was = lesson("ann")
  (statement, deed) = each(
    (Statement { ..was.statement, reasoning: "They pay." }, Deed.changed_reasoning("")),
    (Statement { ..was.statement, sector: :health }, Deed.changed_sector(:water)),
  )

  expect_needs(fees_state(), "ann", deed, book => book.lessons.put("fees", Lesson {
    ..was,
    statement,
  }))
}

test "each change to a citation is recorded, with the words that it had" {
  (before, was) = (fees_state(), Finding { stance: :contradicts, note: "It did." })
  (added, turned) = (citation("wells", "bo", :supports), citation("pumps", "bo", :supports))
  expect_needs(before, "bo", :cited("wells", :supports), book => book.citations.put("new", added))
  expect_needs(before, "bo", :revised("pumps", was), book => book.citations.put("against", turned))
  expect_needs(before, "bo", :withdrew("pumps", was), book => book.citations.remove("against"))
}

test "a citation can't move to another project as if it were revised" {
  moved = citation("uncited", "bo", :contradicts)
  expect broken_by("bo", :evaluator, book => {
    book.citations.put("against", moved)
    record(edit book, "bo", :revised("pumps", moved.finding))
  }) == "each change to a citation is recorded in the history"
}

test "each change to a limit is recorded" {
  limit = Limit { editor_id: "ed", reason: "" }
  expect_needs(
    fees_state(),
    "ed",
    :limited("local"),
    book => book.limits.put(("fees", "local"), limit),
  )
  expect_needs(
    limited_state(),
    "ed",
    :lifted("local"),
    book => book.limits.remove(("fees", "local")),
  )
}

test "an exclusion is recorded as one, when it's added and when it's lifted" {
  key: (Text, Text) = ("fees", "rural")
  exclusion = Limit { editor_id: "ed", reason: "", kind: :exclusion }
  var before = fees_state()
  expect_needs(before, "ed", :excluded("rural"), book => book.limits.put(key, exclusion))
  before.limits.put(key, exclusion)
  expect_needs(before, "ed", :lifted_exclusion("rural"), book => book.limits.remove(key))
}

test "correcting a cited project is recorded" {
  (corrected, deed) =
    (project("pumps", "ann", "local"), Deed.corrected("pumps", ["local"], ["rural"]))
  expect_needs(fees_state(), "ed", deed, book => book.projects.put("pumps", corrected))
}

test "retiring a cited project's circumstance is recorded, and so is bringing it back" {
  offered = circumstance("rural")
  retired = Circumstance { ..offered, is_retired: true }
  var before = fees_state()
  expect_needs(before, "ed", :retired("rural"), book => book.circumstances.put("rural", retired))
  before.circumstances.put("rural", retired)
  expect_needs(
    before,
    "ed",
    :brought_back("rural"),
    book => book.circumstances.put("rural", offered),
  )
}

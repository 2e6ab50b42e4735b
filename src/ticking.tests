import calls { ExportCall }
import test_tabs { css }
import server/scenarios { wait }
import ./answers { answered_plan, answers_shown, contract }
import ./book
import ./circumstances
import ./lessons
import ./main { play }
import ./projects
import ./risks { risks_shown }
import ./rows { Wording }
import ./helpers/accounts { signed_in }
import ./helpers/actions {
  add_circumstance, correct_project, delete_circumstance, delete_project, reword_circumstance,
}
import ./helpers/trial_book { TrialBook }

with scenarios, test_tabs

// The call that saves these boxes, for someone who was shown the circumstance under this name.
pub fn saving(book: TrialBook, name: Str, ticked: [Str], unticked: [Str] = []) -> ExportCall<Int> {
  var boxes = Map.of(ticked, it => (book.id(it), true))
  for it in unticked { boxes[book.id(it)] = false }
  Server.ticking.save(Seen.of(Definition { id: book.id(name), name, meaning: "" }), boxes)
}

// Ann, who wrote the lessons, is only an evaluator here. Metered is newer than every project.
pub fn book_with_metered() -> TrialBook {
  var book = TrialBook(author_role: :evaluator)
  wait(1m)
  book.ids["Metered"] = add_circumstance(book.ed, "Metered")
  book
}

pub fn projects_with(book: TrialBook, name: Str) -> List<Text> {
  book.pat.send(Server.projects.list()).filter(it => it.circumstances.has(name)).map(it => it.name)
}

// What has been added to the lesson's history since it was written and cited, in alphabetical
// order.
pub fn later_history(book: TrialBook, lesson: Str) -> List<Text> {
  tab = book.pat.open_tab("/lessons/{book.id(lesson)}")
  tab.click("History")
  lines = tab.texts(css(".history li > div"))
  lines[..lines.size - if lesson == "Training" { 3 } else { 5 }].sorted()
}

// Each lesson's clean dividers, and then its warning signs.
pub fn signs(book: TrialBook) -> List<Text> {
  book.pat.send(Server.book.contents())
    .map(it => {
      "{it.lesson.statement.claim}: {it.unused_dividers.join(", ")}; {it.unused_warnings.join(", ")}"
    })
    .sorted()
}

test "one save ticks two projects, and reaches their lessons and a planner's answer" {
  play(() => {
    book = book_with_metered()
    plan = answered_plan(book)
    expect book.ed.send(saving(book, "Metered", ["Wells", "Springs"])) == 2
    expect signs(book) == [
      "Fees: Metered; Private operator",
      "Stages: Staged; ",
      "Training: Rural, Locally run, Metered; Private operator",
    ]
    expect later_history(book, "Fees")
      == ["Ed corrected Springs. Ticked: Metered.", "Ed corrected Wells. Ticked: Metered."]
    expect later_history(book, "Training") == ["Ed corrected Wells. Ticked: Metered."]
    expect later_history(book, "Stages") == []
    expect answers_shown(plan)
      == ["0 of 2 risks answered", "Needs another look", contract, "Not answered"]
    expect risks_shown(plan)[0] == "Fees: lacks Metered, has Private operator"
  })
}

test "ticking a project doesn't count as checking it for its other circumstances" {
  play(() => {
    book = book_with_metered()
    _ = book.ed.send(saving(book, "Metered", ["Wells", "Springs"]))
    expect book.ed.send(saving(book, "Staged", ["Pumps", "Taps"])) == 2
    compared = book.pat.send(Server.lessons.one(book.id("Fees"))).comparisons
    expect compared.filter(it => it.name == "Metered").flat_map(it => it.unchecked)
      == ["Pumps", "Taps"]
    expect book.pat.open_tab("/lessons/{book.id("Fees")}").count(css(".unchecked")) == 1
  })
}

test "a project that's already as asked isn't changed, counted or put in the history" {
  play(() => {
    book = book_with_metered()
    expect book.ed.send(saving(book, "Rural", ["Wells", "Port"], unticked: ["Taps"])) == 1
    expect later_history(book, "Fees") == []
    expect projects_with(book, "Rural") == ["Ferry", "Port", "Pumps", "Springs", "Wells"]
  })
}

test "a project's form, saved untouched afterward, finds nothing to record" {
  play(() => {
    book = book_with_metered()
    _ = book.ed.send(saving(book, "Rural", ["Roads"]))
    correct_project(book.bo, book.id("Roads"), it => it)
    expect later_history(book, "Stages") == ["Ed corrected Roads. Ticked: Rural."]
  })
}

test "only an editor can save, even on projects that they recorded" {
  play(() => {
    book = book_with_metered()
    for other in [book.bo, book.pat] {
      expect other.send(saving(book, "Metered", ["Wells"])) fails e and e.kind is :forbidden
    }

    expect projects_with(book, "Metered") == []
  })
}

test "an author's save is refused whole if it would change a project that's cited against them" {
  play(() => {
    book = TrialBook()
    expect book.ann.send(saving(book, "Rural", ["Roads"], unticked: ["Pumps"])) fails e
      and e.message.starts_with("Pumps: Someone else has cited this project against")
    expect book.ann.send(saving(book, "Rural", ["Roads", "Taps"])) fails e and e.kind is :forbidden
    expect projects_with(book, "Rural") == ["Ferry", "Pumps", "Springs", "Wells"]
    expect book.ann.send(saving(book, "Rural", ["Roads", "Pumps"])) == 1
  })
}

test "nothing is saved if the circumstance isn't as it was shown, or a project has gone" {
  play(() => {
    var book = book_with_metered()
    book.record("Dam", :energy, [])
    (admin, id) = (signed_in("admin"), book.id("Metered"))
    why = each("reworded", "given a meaning", "retired", "deleted", "project deleted")
    match why {
      "reworded" => reword_circumstance(admin, id, it => Wording { ..it, name: "Solar" })
      "given a meaning" => reword_circumstance(admin, id, it => Wording { ..it, meaning: "By use" })
      "retired" => admin.send(Server.circumstances.set_retired(id, true))
      "deleted" => delete_circumstance(admin, id)
      else => delete_project(admin, book.id("Dam"))
    }

    before = book.pat.send(Server.projects.list())
    expect book.ed.send(saving(book, "Metered", ["Wells"], unticked: ["Dam"])) fails e
      and e.message == match why {
        "retired" => "That circumstance has been retired, so nothing was saved."
        "deleted" => "That circumstance is no longer on the list."
        "project deleted" =>
          "A project whose box you changed has been deleted, so nothing was saved."
        else => "That circumstance has been reworded, so nothing was saved."
      }

    expect book.pat.send(Server.projects.list()) == before and later_history(book, "Fees") == []
  })
}

test "a circumstance that has only moved to another heading can still be ticked" {
  play(() => {
    book = book_with_metered()
    reword_circumstance(book.ed, book.id("Metered"), it => Wording { ..it, theme: :money })
    expect book.ed.send(saving(book, "Metered", ["Wells"])) == 1
  })
}

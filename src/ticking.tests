import test_tabs
import server/scenarios
import ./main { play }
import ./projects
import ./helpers/accounts { signed_in }
import ./helpers/actions { correct_project, delete_project }
import ./helpers/list_changes { ListChange, change_list }
import ./helpers/screens { answers_shown, risks_shown }
import ./helpers/trial_book { TrialBook, contract }

with scenarios, test_tabs

test "one save ticks two projects, and reaches their lessons and a planner's answer" {
  play(() => {
    book = TrialBook.with_metered()
    plan = book.answered_plan()
    expect book.ed.send(book.saving("Metered", ["Wells", "Springs"])) == 2
    expect book.signs() == [
      "Fees: Metered; Private operator",
      "Stages: Staged; ",
      "Training: Rural, Locally run, Metered; Private operator",
    ]
    expect book.later_history("Fees")
      == ["Ed corrected Springs. Ticked: Metered.", "Ed corrected Wells. Ticked: Metered."]
    expect book.later_history("Training") == ["Ed corrected Wells. Ticked: Metered."]
    expect book.later_history("Stages") == []
    expect answers_shown(plan)
      == ["0 of 2 risks answered", "Needs another look", contract, "Not answered"]
    expect risks_shown(plan)[0] == "Fees: lacks Metered, has Private operator"
  })
}

test "a project that's already as asked isn't changed, counted or put in the history" {
  play(() => {
    book = TrialBook.with_metered()
    expect book.ed.send(book.saving("Rural", ["Wells", "Port"], unticked: ["Taps"])) == 1
    expect book.later_history("Fees") == []
    expect book.projects_with("Rural") == ["Ferry", "Port", "Pumps", "Springs", "Wells"]
  })
}

test "a project's form, saved untouched afterward, finds nothing to record" {
  play(() => {
    book = TrialBook.with_metered()
    _ = book.ed.send(book.saving("Rural", ["Roads"]))
    correct_project(book.bo, book.id("Roads"), it => it)
    expect book.later_history("Stages") == ["Ed corrected Roads. Ticked: Rural."]
  })
}

test "only an editor can save, even on projects that they recorded" {
  play(() => {
    book = TrialBook.with_metered()
    for other in [book.bo, book.pat] {
      expect other.send(book.saving("Metered", ["Wells"])) fails e and e.kind is :forbidden
    }

    expect book.projects_with("Metered") == []
  })
}

test "an author's save is refused whole if it would change a project that's cited against them" {
  play(() => {
    book = TrialBook()
    expect book.ann.send(book.saving("Rural", ["Roads"], unticked: ["Pumps"])) fails e
      and e.message.starts_with("Pumps: Someone else has cited this project against")
    expect book.ann.send(book.saving("Rural", ["Roads", "Taps"])) fails e and e.kind is :forbidden
    expect book.projects_with("Rural") == ["Ferry", "Pumps", "Springs", "Wells"]
    expect book.ann.send(book.saving("Rural", ["Roads", "Pumps"])) == 1
  })
}

test "nothing is saved if the circumstance isn't as it was shown, or a project has gone" {
  play(() => {
    var book = TrialBook.with_metered()
    book.record("Dam", :energy, [])
    reworded = "That circumstance has been reworded, so nothing was saved."
    (change, why) = each<(ListChange?, Str)>(
      (:rename("Metered", "Solar"), reworded),
      (:redefine("Metered", "By use"), reworded),
      (:retire("Metered"), "That circumstance has been retired, so nothing was saved."),
      (:delete("Metered"), "That circumstance is no longer on the list."),
      (none, "A project whose box you changed has been deleted, so nothing was saved."),
    )

    admin = signed_in("admin")
    if change is some(it) { change_list(admin, it) } else { delete_project(admin, book.id("Dam")) }
    before = book.pat.send(Server.projects.list())
    expect book.ed.send(book.saving("Metered", ["Wells"], unticked: ["Dam"])) fails e
      and e.message == why
    expect book.pat.send(Server.projects.list()) == before and book.later_history("Fees") == []
  })
}

test "a circumstance that has only moved to another heading can still be ticked" {
  play(() => {
    book = TrialBook.with_metered()
    change_list(book.ed, :move("Metered", :money))
    expect book.ed.send(book.saving("Metered", ["Wells"])) == 1
  })
}

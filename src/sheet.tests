// The risk sheet of a saved plan.
import test_tabs { css }
import server/scenarios { wait }
import ../share/wordings { Wording }
import ./circumstances
import ./main { play }
import ./helpers/accounts { signed_in }
import ./helpers/actions { answer_risk, cite_project, reword_circumstance }
import ./helpers/screens { answers_shown, risks_shown }
import ./helpers/trial_book { TrialBook, contract }

with scenarios, test_tabs

test "the sheet has the plan, the date, and each risk with its answer" {
  play(() => {
    book = TrialBook()
    tab = book.answered_plan()
    tab.click("Risk sheet")
    expect tab.texts(css("h1, dd"))
      == ["Northern wells", "Every sector", "Locally run, Private operator, Rural", "March 1, 2027"]
    expect risks_shown(tab) == ["Fees: has Private operator", "Stages: lacks Staged"]
    expect tab.texts(css(".case .note"))
      == ["Pumps", "Taps", "Ferry", "Port"].map(it => "It failed in {it}.")
    expect answers_shown(tab) == [contract, "Not answered"]

    book.limit("Fees", "Private operator", :exclusion)
    book.withdraw(book.bo, "Stages", "Port")
    book.contradict("Fees", "Port", "Here too.")
    expect answers_shown(tab) == ["Needs another look", contract]
    expect tab.texts(css(".alert")) == [
      "Your plan is outside this lesson's limits.",
      "The evidence has changed, and puts in doubt: Not where: Private operator.",
    ]
    expect signed_in("admin").open_tab(tab.address()).texts(css("h1")) == ["You have no such plan."]
  })
}

test "the sheet counts each of a risk's supporting projects once, whether or not it matches" {
  play(() => {
    book = TrialBook()
    tab = book.answered_plan()
    tab.click("Answer Stages")
    expect tab.texts(css("dialog h4")) == ["Failed in 2 projects"]
    tab.click("Cancel")
    tab.click("Risk sheet")
    expect tab.texts(css("h4")) == [
      "Held in 2 projects",
      "Failed in 2 projects",
      "Held in 2 projects",
      "Failed in 2 projects",
    ]

    for name in ["Roads", "Springs"] {
      _ = cite_project(book.ed, book.id("Stages"), book.id(name), :supports)
    }

    wait(20s)
    expect tab.texts(css("h4.supports")) == ["Held in 2 projects", "Held in 3 projects"]
  })
}

test "the sheet keeps to the plan's sector, and prints without menus or buttons" {
  play(() => {
    tab = TrialBook().plan()
    tab.type("Sector", "water")
    tab.type("Plan's name", "Northern wells")
    tab.click("Save these ticks")
    expect tab.is_visible("0 of 1 risk answered")
    tab.click("Risk sheet")
    expect tab.texts(css("dd"))[0] == "Water" and risks_shown(tab) == ["Fees: has Private operator"]
    controls: [Str] = ["Print", "Sign out", "Your account", "Projects"]
    expect controls.all(it => tab.is_visible(it))
    tab.set_printing(true)
    expect controls.filter(it => tab.is_visible(it)) == []
  })
}

test "a reworded tick leaves the sheet, the count and the answers, which go by the plan as it opens" {
  play(() => {
    book = TrialBook()
    (plan, private) = (book.save_plan(book.pat), book.id("Private operator"))
    answer_risk(book.pat, plan, book.id("Fees"), contract)
    for name in ["Pumps", "Taps"] { book.correct(name, []) }
    reword_circumstance(book.ed, private, it => Wording { ..it, name: "State run" })
    for name in ["Pumps", "Taps"] { book.correct(name, ["Rural", "Private operator"]) }

    tab = book.pat.open_tab("/plan")
    tab.click("Northern wells")
    expect answers_shown(tab) == ["0 of 1 risk answered", "Not answered"]
    expect tab.texts(css(".former h3")) == ["Fees"]
    tab.click("State run")
    expect tab.count(css(".risk")) == 2 and tab.count(css(".answer")) == 0

    tab.visit("/plan/{plan}/sheet")
    expect tab.texts(css("dd"))[1] == "Locally run, Rural"
      and risks_shown(tab) == ["Stages: lacks Staged"]
    expect tab.texts(css(".reworded li")) == ["“Private operator” is now “State run”."]
    book.ed.send(Server.circumstances.set_retired(private, true))
    wait(20s)
    expect tab.count(css(".reworded")) == 0
  })
}

test "a plan whose ticks are all retired has no risks, and its answers can still be removed" {
  play(() => {
    book = TrialBook()
    tab = book.answered_plan()
    for name in ["Rural", "Locally run", "Private operator"] {
      book.ed.send(Server.circumstances.set_retired(book.id(name), true))
    }

    expect answers_shown(tab) == ["0 of 0 risks answered"]
    expect tab.is_visible("Remove your answer to Fees")
    tab.click("Risk sheet")
    expect tab.texts(css("dd"))[1] == "None" and tab.is_visible("Risks (0)")
  })
}

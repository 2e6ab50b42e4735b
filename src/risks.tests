import test_tabs { css }
import server/scenarios
import ./main { play }
import ./helpers/actions { cite_project }
import ./helpers/screens { risks_shown }
import ./helpers/trial_book { TrialBook }

test "a planner sees the same risks first, however alike they ask projects to be"
    with scenarios, test_tabs {
  play(() => {
    tab = TrialBook().plan()
    tab.click("All of them")
    expect tab.texts(css(".results h2, .results h3"))
      == ["Risks (2)", "Fees", "Stages", "Other lessons"]
    expect risks_shown(tab) == ["Fees: has Private operator", "Stages: lacks Staged"]
    expect tab.texts(css(".unlike a")) == ["Pumps", "Taps", "Ferry", "Port"]
    expect tab.texts(css(".note"))
      == ["Pumps", "Taps", "Ferry", "Port"].map(it => "It failed in {it}.")

    tab.click("More than half")
    expect risks_shown(tab) == ["Fees: has Private operator", "Stages: lacks Staged"]
    expect tab.texts(css(".risk .case a")) == ["Wells", "Pumps", "Taps", "Ferry", "Port"]
    expect tab.texts(css(".unlike a")) == ["Taps", "Ferry", "Port"]
    expect tab.count(css(".badge", text: "Doesn't match")) == 3
    expect tab.texts(css(".advice h3")) == ["Training"]

    tab.click("Clear the ticks")
    expect tab.count(css("article")) == 0
  })
}

test "risks go by their contrary projects and then by claim, and give each reason once"
    with scenarios, test_tabs {
  play(() => {
    var book = TrialBook()
    book.write("Zoning", :water, ["Roads", "Bridges"], ["Pumps", "Taps", "Port"])
    book.write("audits", :water, ["Roads", "Bridges"], ["Pumps", "Taps"])
    book.limit("audits", "Staged", :ordinary)

    // A project counts once on a side, however many people cite it there.
    _ = cite_project(book.ed, book.id("Stages"), book.id("Port"), :contradicts)
    _ = cite_project(book.ed, book.id("Training"), book.id("Wells"), :supports)
    _ = cite_project(book.ed, book.id("Training"), book.id("Taps"), :contradicts)
    expect risks_shown(book.plan()) == [
      "Zoning: lacks Staged",
      "audits: has Private operator, lacks Staged, Limit",
      "Fees: has Private operator",
      "Stages: lacks Staged",
    ]
  })
}

test "a risk counts only its other supporting projects, and any other lesson counts both sides"
    with scenarios, test_tabs {
  play(() => {
    tab = TrialBook().plan()
    tab.click("More than half")
    expect tab.texts(css(".risk h3, .risk .others")) == [
      "Fees",
      "It also held in 1 project less like yours.",
      "Stages",
      "It also held in 2 projects less like yours.",
    ]
    expect tab.texts(css(".advice .others"))
      == ["In projects less like yours, it held in 0 and failed in 1."]

    tab.click("At least one")
    expect tab.texts(css(".risk h3, .risk .others"))
      == ["Fees", "Stages", "It also held in 2 projects less like yours."]
  })
}

test "a limit that has lost all its contrary projects is in doubt, and still makes a risk"
    with scenarios, test_tabs {
  play(() => {
    book = TrialBook()
    book.limit("Stages", "Staged", :ordinary)
    for name in ["Ferry", "Port"] { book.withdraw(book.bo, "Stages", name) }
    tab = book.pat.open_tab("/lessons/{book.id("Stages")}")
    expect tab.texts(css(".limit p"))
      == ["Limit in doubt", "No project contradicts the lesson now."]

    tab.visit("/plan")
    tab.click("Rural")
    expect risks_shown(tab) == ["Stages: lacks Staged, Limit"]
    expect tab.texts(css(".risk .alert, .risk .contradicts h4, .risk .others")) == [
      "Your plan is outside this lesson's limits.",
      "The evidence has changed, and puts in doubt: Staged.",
      "Failed in 0 projects, 0 like yours",
      "It also held in 2 projects less like yours.",
    ]
  })
}

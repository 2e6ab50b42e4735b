import test_tabs { css }
import server/scenarios
import ./main { play }
import ./helpers/accounts { joined }
import ./helpers/actions { add_limit, cite_project }
import ./helpers/sample_book { SampleBook }
import ./helpers/trial_book { TrialBook }

with scenarios, test_tabs

test "an empty book says how it gets filled" {
  play(() => {
    tab = joined("pat").open_tab("/")
    expect tab.is_visible("The book is empty") and not tab.is_visible("Write a lesson")
  })
}

test "each lesson's balance counts projects, and not citations" {
  play(() => {
    book = SampleBook()
    _ = cite_project(book.edith, book.lesson("User fees"), book.project("Kaski"), :supports)
    tab = book.edith.open_tab("/")
    expect tab.texts(css(".balance .supports")) == ["0 for", "2 for", "2 for", "3 for"]
    expect tab.texts(css(".balance .contradicts"))
      == ["0 against", "0 against", "1 against", "2 against"]
    expect tab.attribute(css("article:nth-of-type(3) .supports i"), "style") == "width: 66%;"
    expect tab.attribute(css("article:nth-of-type(3) .contradicts i"), "style") == "width: 33%;"
    expect tab.texts(css("article .badge")) == [
      "No evidence yet",
      "No exceptions yet",
      "Warning sign: Fragile or conflict-affected",
      "No clean divider",
      "Clean divider: Locally run",
      "Warning sign: Private operator",
    ]

    book.contradict(book.lesson("Published"), "Beira")
    tab.reload()
    expect tab.texts(css("article .badge"))[0] == "Only contrary evidence"
  })
}

test "a lesson waits for an editor until it's limited, and again when the limit is in doubt" {
  play(() => {
    book = SampleBook()
    add_limit(book.edith, book.lesson("Building"), book.circumstance("Fragile"), kind: :exclusion)
    (tab, fees) = (book.edith.open_tab("/"), book.lesson("User fees"))
    tab.click("For an editor (1)")
    expect tab.texts(css("h2")) == ["User fees improve upkeep"]

    add_limit(book.edith, fees, book.circumstance("Locally run"))
    tab.reload()
    expect tab.texts(css("article .badge"))
      == ["Limited to: Locally run", "Warning sign: Private operator"]

    add_limit(book.edith, fees, book.circumstance("Private"), kind: :exclusion)
    tab.reload()
    expect tab.texts(css("[role=tab]"))
      == ["All (4)", "With exceptions (2)", "Limited (2)", "For an editor (0)"]
    expect tab.is_visible("No lesson matches.")

    book.contradict(fees, "Turkana")
    tab.reload()
    expect tab.texts(css("article .badge"))
      == ["Limit in doubt: Locally run", "Limit in doubt: Not where: Private operator"]
  })
}

test "lessons are found by their words and by their sector" {
  play(() => {
    tab = SampleBook().edith.open_tab("/")
    tab.type("Search", "REPAIRS upkeep")
    expect tab.texts(css("h2")) == ["User fees improve upkeep"]
    tab.type("Search", "")
    tab.type("In sector", "energy")
    expect tab.texts(css("h2")) == ["Training local mechanics shortens breakdowns"]
  })
}

test "a search finds a lesson by its limit and its author, and the tabs count what's found" {
  play(() => {
    book = TrialBook()
    book.limit("Stages", "Staged", :ordinary)
    tab = book.ed.open_tab("/")
    expect tab.texts(css("h2")) == ["Training", "Stages", "Fees"]
    expect tab.texts(css("[role=tab]"))
      == ["All (3)", "With exceptions (3)", "Limited (1)", "For an editor (2)"]

    tab.type("Search", "staged ANN")
    expect tab.texts(css("h2")) == ["Stages"]
    expect tab.texts(css("[role=tab]"))
      == ["All (1)", "With exceptions (1)", "Limited (1)", "For an editor (0)"]
    tab.type("Search", "Rural")
    expect tab.is_visible("No lesson matches.")
  })
}

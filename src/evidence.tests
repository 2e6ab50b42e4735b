import test_tabs { css }
import server/scenarios { becomes_true }
import ./main { play }
import ./helpers/accounts { joined }
import ./helpers/sample_book { SampleBook }

with scenarios, test_tabs

test "a planner sees each project on its own side, and is offered no way to change it" {
  play(() => {
    _ = SampleBook()
    tab = joined("pat").open_tab("/")
    tab.click("User fees improve upkeep")
    expect tab.texts(css(".evidence h2")) == ["Supporting projects (3)", "Contrary projects (2)"]
    expect tab.texts(css(".evidence.supports h3"))
      == ["Mzimba Boreholes", "Kaski Hill Springs", "Sacaba Town Mains"]
    expect tab.texts(css(".evidence.contradicts h3")) == ["Tahoua Solar Pumps", "Beira Standpipes"]
    expect tab.texts(css(".contradicts .note"))[0]
      == "Fees went to the capital, and repairs took four months."
    expect tab.texts(css(".contradicts .row")) == ["Cited by Bruno", "Cited by Bruno"]
    expect not tab.is_visible("Cite a project") and tab.count(css(".evidence button")) == 0
  })
}

test "an evaluator cites, revises and withdraws, while the author watches" {
  play(() => {
    book = SampleBook()
    address = "/lessons/{book.lesson("Training")}"
    (tab, authors) = (book.bruno.open_tab(address), book.amara.open_tab(address))
    tab.click("Cite a project")
    tab.type("Project", "malawi")
    tab.click(css("[role=option]"))
    tab.click("It contradicts the lesson")
    tab.type("What did you find?", "The mechanics had moved away.")
    tab.click("Cite it")
    expect becomes_true(
      15s,
      () => authors.texts(css(".evidence.contradicts h3")) == ["Mzimba Boreholes"],
    )
    expect authors.count(css(".evidence .badge")) == 2
      and authors.count(css(".contradicts button")) == 0

    tab.click("Revise your citation of Mzimba Boreholes")
    tab.click("It supports the lesson")
    tab.click("Save")
    expect tab.texts(css(".evidence h2")) == ["Supporting projects (2)", "Contrary projects (0)"]
    expect tab.count(css(".note")) == 3 and tab.count(css(".evidence .badge")) == 0

    tab.click("Withdraw your citation of Mzimba Boreholes")
    tab.click("Withdraw it")
    expect tab.count(css(".note")) == 2
  })
}

test "an author is told why a contrary project and a cited claim are out of their hands" {
  play(() => {
    book = SampleBook()
    tab = book.amara.open_tab("/projects/{book.project("Beira")}")
    expect tab.has_text(css(".alert"), "against a lesson of yours")
      and not tab.is_visible("Correct")
    expect tab.texts(css("[aria-label='Cited on'] .badge")) == ["Contradicts"]
    tab.click("User fees improve upkeep")
    expect not tab.is_visible("Delete")
    tab.click("Edit")
    expect tab.attribute("The claim", "readonly") is not none
    tab.type("Why it might be true", "People look after what they pay for.")
    tab.click("Save")
    expect tab.is_visible("People look after what they pay for.")

    tab.click("Mzimba Boreholes")
    expect tab.texts(css("[aria-label='Cited on'] h3"))
      == ["User fees improve upkeep", "Training local mechanics shortens breakdowns"]
    expect tab.is_visible("Correct") and not tab.is_visible("Delete")
  })
}

test "a claim that's cited while its author is rewording it goes back to the cited words" {
  play(() => {
    book = SampleBook()
    tariffs = book.lesson("Published")
    tab = book.amara.open_tab("/lessons/{tariffs}")
    tab.click("Edit")
    tab.type("The claim", "Published tariffs change nothing")
    book.contradict(tariffs, "Beira")
    expect becomes_true(15s, () => tab.has_text(css("dialog"), "its words are fixed"))
    expect tab.value("The claim") == "Published tariffs cut informal payments"
  })
}

import test_tabs { BrowserTab, css }
import server/scenarios
import ./circumstances
import ./main { play }
import ./helpers/accounts { joined }
import ./helpers/actions { add_limit }
import ./helpers/sample_book { SampleBook }
import ./helpers/screens { risks_shown }

// Returns the matching projects where the lesson at this position held, and those where it failed.
fn shown_under(tab: BrowserTab, position: Int) -> (Text, Text) {
  card: Text = "article:nth-of-type({position})"
  (
    tab.texts(css("{card} .supports a")).join(", "),
    tab.texts(css("{card} .contradicts .case:not(.unlike) a")).join(", "),
  )
}

test "a planner sees the projects that have all, most or any of their ticks"
    with scenarios, test_tabs {
  play(() => {
    _ = SampleBook()
    tab = joined("pat").open_tab("/plan")
    expect tab.count(css("article")) == 0
    for name in ["Rural", "Fragile or conflict-affected", "Built in stages"] { tab.click(name) }
    expect tab.texts(css("article h3"))
      == ["User fees improve upkeep", "Building in stages keeps costs within budget"]
    expect shown_under(tab, 1) == ("Kaski Hill Springs", "Tahoua Solar Pumps")
    expect shown_under(tab, 2) == ("Sylhet Feeder Roads, Kaski Hill Springs", "Kivu Market Roads")
    expect tab.texts(css("article h4")) == [
      "Held in 1 project like yours",
      "Failed in 2 projects, 1 like yours",
      "Held in 2 projects like yours",
      "Failed in 1 project like yours",
    ]
    expect tab.texts(css(".others")) == ["It also held in 2 projects less like yours."]

    tab.click("All of them")
    expect tab.count(css("article")) == 2 and shown_under(tab, 1) == ("", "")
    expect shown_under(tab, 2) == ("", "Kivu Market Roads")

    tab.click("At least one")
    tab.reload()
    expect shown_under(tab, 1)
      == ("Kaski Hill Springs, Mzimba Boreholes, Sacaba Town Mains", "Tahoua Solar Pumps")
    expect tab.texts(css("article:nth-of-type(3) mark")) == ["Rural", "Rural"]

    tab.click("Clear the ticks")
    tab.click("Independent audits")
    expect tab.is_visible("No other lesson in view cites a project that much like yours.")
  })
}

test "a planner is told where they stand with a limit, and still sees the evidence"
    with scenarios, test_tabs {
  play(() => {
    book = SampleBook()
    fees = book.lesson("User fees")
    add_limit(book.edith, fees, book.circumstance("Locally run"))
    tab = joined("pat").open_tab("/plan")
    tab.click("Rural")
    expect tab.texts(css(".alert")) == ["Your plan is outside this lesson's limits."]
    expect risks_shown(tab) == ["User fees improve upkeep: lacks Locally run, Limit"]
    expect shown_under(tab, 1) == ("Mzimba Boreholes, Kaski Hill Springs", "Tahoua Solar Pumps")

    book.contradict(fees, "Turkana")
    tab.click("Locally run")
    expect tab.texts(css(".alert")) == [
      "Your plan is within this lesson's limits: Locally run.",
      "The evidence has changed, and puts in doubt: Locally run.",
    ]
    expect shown_under(tab, 1) == ("Mzimba Boreholes, Kaski Hill Springs", "Turkana Mini-grids")
  })
}

test "ticks that are repeated, retired or unknown don't count" with scenarios {
  play(() => {
    book = SampleBook()
    (rural, upkeep) = (book.circumstance("Rural"), book.circumstance("Upkeep"))
    book.edith.send(Server.circumstances.set_retired(upkeep, true))
    untidy =
      book.amara.send(Server.planning.briefing([rural, upkeep, "gone", rural], :all_of_them, none))
    expect untidy == book.amara.send(Server.planning.briefing([rural], :all_of_them, none))
    expect untidy.risks.size == 1 and untidy.advice.size == 2
  })
}

import test_tabs { BrowserTab, css }
import server/scenarios { wait }
import ./main { play }
import ./helpers/trial_book { TrialBook }

with scenarios, test_tabs

// The risks' claims, and then those of the other lessons.
fn claims(tab: BrowserTab) -> (Text, Text) {
  (tab.texts(css(".risk h3")).join(", "), tab.texts(css(".advice h3")).join(", "))
}

test "a sector keeps the lessons filed under it or Multisector, and those that cite it" {
  play(() => {
    book = TrialBook()
    tab = book.plan()
    tab.click("At least one")
    expect claims(tab) == ("Fees, Stages", "Training")
    tab.type("Sector", "water")
    expect claims(tab) == ("Fees", "Training")

    book.refile("Fees", :health)
    wait(20s)
    expect claims(tab) == ("Fees", "Training")
    book.refile("Stages", :multisector)
    wait(20s)
    expect claims(tab) == ("Fees, Stages", "Training")
    tab.type("Sector", "health")
    expect claims(tab) == ("Fees, Stages", "")
  })
}

test "a project on either side brings its lesson into view, but a Multisector one doesn't" {
  play(() => {
    var book = TrialBook()
    book.record("Clinics", :health, [])
    book.record("Towns", :multisector, ["Rural"])
    book.write("For", :water, ["Clinics"], ["Wells"])
    book.write("Against", :water, ["Wells"], ["Clinics"])
    book.write("Neither", :water, ["Towns"], ["Wells"])
    tab = book.plan()
    tab.type("Sector", "health")
    expect claims(tab) == ("", "For, Against") and tab.texts(css(".case a")) == ["Wells", "Wells"]
  })
}

test "a link and a saved plan keep the sector" {
  play(() => {
    book = TrialBook()
    tab = book.plan()
    for (sector, name) in [("", "Anywhere"), ("water", "Northern wells")] {
      tab.type("Sector", sector)
      tab.type("Plan's name", name)
      tab.click("Save these ticks")
    }

    expect book.bo.open_tab(tab.address()).value("Sector") == "water"
    tab.visit("/plan")
    tab.click("Northern wells")
    expect tab.value("Sector") == "water"
    tab.click("Anywhere")
    expect tab.value("Sector") == ""
  })
}

test "a planner can't choose Multisector, on the screen, by a link or in a call" {
  play(() => {
    book = TrialBook()
    tab = book.pat.open_tab("/plan?sector=multisector&ticks={book.id("Rural")}")
    expect tab.value("Sector") == "" and not tab.texts(css("option")).has("Multisector")
    expect claims(tab) == ("Stages", "Fees, Training")
    statuses = ["water", "multisector"].map(sector => {
      body = `{"ticked":[],"sector":"SECTOR","name":"SECTOR"}`.replace("SECTOR", sector)
      book.pat.with_header("idempotency-key", sector).post("/_calls/plans/save", body).status()
    })

    expect statuses == [200, 400]
  })
}

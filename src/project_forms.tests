// A project's form that's left with unsaved work, and comes back.
import test_tabs { BrowserTab, css }
import server/scenarios { TestClient, wait }
import ./circumstances { add_circumstance, reword_circumstance }
import ./lessons
import ./main { play }
import ./projects { ListedProject }
import ./rows { Wording }
import ./trial_book { TrialBook }

with scenarios, test_tabs

fn listed(reader: TestClient, name: Str) -> ListedProject? {
  reader.send(Server.projects.list()).first_where(it => it.name == name)
}

fn news(tab: BrowserTab) -> List<Text> { tab.texts(css("form .alert", showing: "New on the list")) }

test "a form that comes back doesn't save a tick under words that it was given meanwhile" {
  play(() => {
    book = TrialBook()
    gravity = add_circumstance(book.ed, "Gravity fed")
    tab = book.bo.open_tab("/projects/{book.id("Taps")}/edit")
    tab.click("Gravity fed")
    tab.type("Country", "Zambia")
    is_reloaded = each(false, true)
    if not is_reloaded { tab.click("Lessons") }
    reword_circumstance(book.ed, gravity, it => Wording { ..it, name: "Diesel pumped" })
    if is_reloaded { tab.reload() } else { tab.back() }

    fees = Server.lessons.one(book.id("Fees"))
    before = (listed(book.ed, "Taps"), book.ed.send(fees).history)
    tab.click("Save")
    expect (listed(book.ed, "Taps"), book.ed.send(fees).history) == before
    expect news(tab) == ["New on the list since you began: Diesel pumped."]
    expect tab.value("Country") == "Zambia"

    tab.click("Diesel pumped")
    tab.click("Save")
    taps = listed(book.ed, "Taps")
    expect taps?.country == "Zambia" and taps?.circumstances == ["Private operator"]
  })
}

test "a reload doesn't let the first press through after a circumstance is added" {
  play(() => {
    book = TrialBook()
    tab = book.bo.open_tab("/projects/{book.id("Taps")}/edit")
    tab.click("Staged")
    _ = add_circumstance(book.ed, "Coastal")
    wait(1m)
    tab.reload()
    expect news(tab) == ["New on the list since you began: Coastal."]
    tab.click("Save")
    expect listed(book.ed, "Taps")?.circumstances == ["Private operator"]
    tab.click("Save")
    expect listed(book.ed, "Taps")?.circumstances == ["Private operator", "Staged"]
  })
}

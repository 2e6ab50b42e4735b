// A project is only saved against the list of circumstances that its evaluator has seen, whether
// the form stayed open or was left with unsaved work and came back.
import test_tabs { BrowserTab, css }
import server/scenarios { TestClient, becomes_true, wait }
import ../share/wordings { Wording }
import ./circumstances
import ./lessons
import ./main { play }
import ./projects { ListedProject }
import ./rows { Facts }
import ./helpers/accounts { invited }
import ./helpers/actions {
  add_circumstance, correct_project, facts_of, record_project, reword_circumstance,
}
import ./helpers/list_changes { ListChange, change_list }
import ./helpers/trial_book { TrialBook }

with scenarios, test_tabs

const reworded_tick = ListChange.rename("Gravity fed", "Diesel pumped")

fn listed(reader: TestClient, name: Str) -> ListedProject? {
  reader.send(Server.projects.list()).first_where(it => it.name == name)
}

fn news(tab: BrowserTab) -> List<Text> { tab.texts(css("form .alert", showing: "New on the list")) }

// ## A form that stays open

test "a circumstance that goes while it's ticked on an open form can be unticked" {
  play(() => {
    (edith, _) = invited("edith", :editor)
    (_, wells) = (add_circumstance(edith, "Rural"), record_project(edith, "Wells"))
    tab = edith.open_tab("/projects/{wells}/edit")
    tab.click("Rural")
    change_list(edith, each<ListChange>(:retire("Rural"), :delete("Rural")))
    expect becomes_true(15s, () => tab.is_visible("Untick it"))
    tab.click("Untick it")

    // The first press only tells her that the list has changed.
    tab.click("Save")
    expect tab.has_text(css("form"), "this has changed since you opened it")
    tab.click("Save")
    expect tab.is_visible("It had none of those on the list.")
  })
}

test "a tick isn't saved on words that an editor gave it on the way" {
  play(() => {
    ((ann, _), (ed, _)) = (invited("ann", :evaluator), invited("ed", :editor))
    rural = add_circumstance(ed, "Rural")
    tab = ann.open_tab("/projects/{record_project(ann, "Wells")}/edit")
    tab.click("Rural")
    tab.set_network(:late_request(5s))
    tab.click("Save")
    reword_circumstance(ed, rural, it => Wording { ..it, name: "Urban" })
    wait(20s)
    expect ed.send(Server.projects.list())[0].circumstances.is_empty()
  })
}

test "a project is only saved against the list that its evaluator has seen" {
  play(() => {
    ((ann, _), (ed, _)) = (invited("ann", :evaluator), invited("ed", :editor))
    for name in ["Rural", "Urban"] { _ = add_circumstance(ed, name) }
    change_list(ed, :retire("Urban"))
    (wells, is_new) = (record_project(ann, "Wells"), each(true, false))
    tab = ann.open_tab(if is_new { "/projects/new" } else { "/projects/{wells}/edit" })
    save = if is_new { "Record it" } else { "Save" }
    tab.type("Name", "Pumps")
    tab.type("Country", "Malawi")
    tab.type("Sector", "water")
    tab.type("Year it finished", "2021")

    // The list changes either while they're typing, or while their save is on its way.
    is_on_its_way = each(true, false)
    if is_on_its_way {
      tab.set_network(:late_request(5s))
      tab.click(save)
    }

    (change, new_name) = each<(ListChange, Str)>(
      (:add("Coastal"), "Coastal"),
      (:rename("Rural", "Coastal"), "Coastal"),
      (:bring_back("Urban"), "Urban"),
    )

    change_list(ed, change)
    tab.set_network(:ok)
    wait(20s)
    if not is_on_its_way { tab.click(save) }
    expect ed.send(Server.projects.list()).map(it => it.name) == ["Wells"]
    expect tab.is_visible("New on the list since you began: {new_name}.")
    tab.click(save)
    expect tab.texts(css("h1")) == ["Pumps"]
  })
}

// ## A form that comes back

test "a form that comes back doesn't save a tick under words that it was given meanwhile" {
  play(() => {
    book = TrialBook()
    _ = add_circumstance(book.ed, "Gravity fed")
    tab = book.bo.open_tab("/projects/{book.id("Taps")}/edit")
    tab.click("Gravity fed")
    tab.type("Country", "Zambia")
    is_reloaded = each(false, true)
    if not is_reloaded { tab.click("Lessons") }
    change_list(book.ed, reworded_tick)
    if is_reloaded { tab.reload() } else { tab.back() }

    fees = Server.lessons.one(book.id("Fees"))
    before = (listed(book.ed, "Taps"), book.ed.send(fees).history)
    tab.click("Save")
    expect (listed(book.ed, "Taps"), book.ed.send(fees).history) == before
    expect news(tab) == ["New on the list since you began: Diesel pumped."]
    expect tab.value("Country") == "Zambia"

    tab.click("Diesel pumped")
    tab.click("Save")
    taps = listed(book.ed, "Taps")
    expect taps?.country == "Zambia" and taps?.circumstances == ["Private operator"]
  })
}

test "a reload doesn't let the first press through after a circumstance is added" {
  play(() => {
    book = TrialBook()
    tab = book.bo.open_tab("/projects/{book.id("Taps")}/edit")
    tab.click("Staged")
    _ = add_circumstance(book.ed, "Coastal")
    wait(1m)
    tab.reload()
    expect news(tab) == ["New on the list since you began: Coastal."]
    tab.click("Save")
    expect listed(book.ed, "Taps")?.circumstances == ["Private operator"]
    tab.click("Save")
    expect listed(book.ed, "Taps")?.circumstances == ["Private operator", "Staged"]
  })
}

// ## Every way of coming back, after every kind of change

type Absence = stayed | went_back | reloaded | reloaded_unaware | closed_the_tab | came_back_twice

// What Ed might do to the list, and what the form should then call new.
const meddlings: List<(List<ListChange>, Text)> = [
  ([], ""),
  ([:add("Coastal")], "Coastal"),
  ([reworded_tick], "Diesel pumped"),
  ([:redefine("Gravity fed", "By a pump.")], "Gravity fed"),
  ([:rename("Rural", "Remote")], "Remote"),
  (
    [:rename("Rural", "Remote"), :rename("Gravity fed", "Rural"), :rename("Remote", "Gravity fed")],
    "Gravity fed, Rural",
  ),
  ([:bring_back("Urban")], "Urban"),
  ([:move("Rural", :money)], ""),
  ([:retire("Rural")], ""),
  ([:delete("Rural")], ""),
]

// Bo's form either records Pumps, or corrects Taps to that.
data Visit { ed: TestClient, bo: TestClient, ids: Map<Text, Text>, address: Text, button: Text }

fn Visit.new(is_recording: Bool) -> Visit {
  ((ed, _), (bo, _)) = (invited("Ed", :editor), invited("Bo", :evaluator))
  ids = Map.of(["Gravity fed", "Rural", "Urban"], it => (Text(it), add_circumstance(ed, it)))
  ed.send(Server.circumstances.set_retired(ids["Urban"], true))
  if is_recording {
    return Visit { ed, bo, ids, address: "/projects/new", button: "Record it" }
  }

  Visit { ed, bo, ids, address: "/projects/{record_project(bo, "Taps")}/edit", button: "Save" }
}

fn fill_in(tab: BrowserTab) {
  tab.type("Name", "Pumps")
  tab.type("Country", "Zambia")
  tab.type("Sector", "water")
  tab.type("Year it finished", "2021")
}

// Returns the tab that has the form afterward.
fn Visit.come_back(self, tab: BrowserTab, absence: Absence, meanwhile: [ListChange]) -> BrowserTab {
  if absence is :went_back | :came_back_twice { tab.click("Lessons") }
  if absence is :closed_the_tab { tab.close() }
  if absence is :reloaded_unaware { tab.set_network(:offline) }
  for change in meanwhile { change_list(@ed, change) }
  wait(1m)
  if absence is :reloaded_unaware { tab.set_network(:ok) }
  if absence is :went_back | :came_back_twice { tab.back() }
  if absence is :reloaded | :reloaded_unaware | :came_back_twice { tab.reload() }
  if absence is :closed_the_tab { @bo.open_tab(@address) } else { tab }
}

test "wherever a form has been, one press is stopped just when the list has changed" {
  set_time_limit(5m)
  play(() => {
    visit = Visit(each(true, false))
    first_tab = visit.bo.open_tab(visit.address)
    first_tab.click("Gravity fed")
    fill_in(first_tab)
    (changes, new_names) = each(meddlings)
    tab = visit.come_back(first_tab, each(Absence.all), changes)

    if not changes.is_empty() {
      tab.click(visit.button)
      expect listed(visit.ed, "Pumps") is none and tab.has_text(css(".form-error"), "has changed")
      expect news(tab).join("")
        == if new_names == "" { "" } else { "New on the list since you began: {new_names}." }
    }

    tab.click(visit.button)
    saved = visit.ed.send(Server.projects.one(listed(visit.ed, "Pumps")?.id else "")).project.facts
    expect saved
      == Facts { ..facts_of("Pumps", [visit.ids["Gravity fed"]], year: 2021), country: "Zambia" }
  })
}

// The page can't put back a box that has gone from its place, but may put back the others.
test "if a ticked box has gone, what was typed isn't lost unsaid, and one press is still stopped" {
  set_time_limit(5m)
  play(() => {
    visit = Visit(each(true, false))
    first_tab = visit.bo.open_tab(visit.address)
    for name in ["Gravity fed", "Rural"] { first_tab.click(name) }
    fill_in(first_tab)
    loss = each<ListChange>(:retire("Rural"), :delete("Rural"), :move("Rural", :money))
    tab = visit.come_back(first_tab, each(Absence.all[1..]), [reworded_tick, loss])
    expect tab.value("Country") == "Zambia" or tab.has_text(css("#notices"), "Zambia")
    expect tab.is_checked("Diesel pumped") and news(tab).any(it => it.contains("Diesel pumped"))
    fill_in(tab)
    tab.click(visit.button)
    expect listed(visit.ed, "Pumps") is none
    tab.click(visit.button)
    expect listed(visit.ed, "Pumps") is not none
  })
}

test "work is kept after a press has been stopped, and two changes stop only one" {
  play(() => {
    visit = Visit(each(true, false))
    tab = visit.bo.open_tab(visit.address)
    tab.click("Gravity fed")
    fill_in(tab)
    _ = visit.come_back(tab, each(Absence.stayed, :went_back), [:add("Coastal")])
    tab.click(visit.button)
    _ = visit.come_back(tab, each(Absence.went_back, :reloaded), [])
    _ = visit.come_back(tab, :stayed, [reworded_tick])
    tab.click(visit.button)
    expect listed(visit.ed, "Pumps") is none
    expect news(tab) == ["New on the list since you began: Coastal, Diesel pumped."]
    tab.click(visit.button)
    expect listed(visit.ed, "Pumps")?.circumstances == ["Diesel pumped"]
  })
}

test "a link back to a form, or a rival correction, doesn't let a reworded tick through" {
  play(() => {
    is_recording = each(true, false)
    visit = Visit(is_recording)
    tab = visit.bo.open_tab(visit.address)
    tab.click("Gravity fed")
    if each(true, false) { fill_in(tab) }
    tab.click("Projects")
    change_list(visit.ed, reworded_tick)
    if is_recording {
      tab.click("Record a project")
    } else if each(true, false) {
      for link in ["Taps", "Correct"] { tab.click(link) }
    } else {
      correct_project(visit.ed, listed(visit.ed, "Taps")?.id else "", it => Facts {
        ..it,
        country: "Mali",
      })

      tab.back()
    }

    fill_in(tab)
    tab.click(visit.button)
    expect visit.ed.send(Server.projects.list()).all(it => it.circumstances.is_empty())
  })
}

type Ending = untouched | taken_back | canceled

test "a form that was left with no unsaved work isn't stopped" {
  play(() => {
    visit = Visit(each(true, false))
    tab = visit.bo.open_tab(visit.address)
    ending = each(Ending.all)
    if ending is not :untouched { tab.click("Rural") }
    if ending is :taken_back { tab.click("Rural") }
    tab.click(if ending is :canceled { "Cancel" } else { "Lessons" })
    change_list(visit.ed, :add("Coastal"))
    if each(true, false) { tab.back() } else { tab.visit(visit.address) }
    fill_in(tab)
    tab.reload()
    expect news(tab).is_empty()
    tab.click(visit.button)
    expect listed(visit.ed, "Pumps") is not none
  })
}

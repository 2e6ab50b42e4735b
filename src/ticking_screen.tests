// The screen on which an editor ticks one circumstance on many projects.
import test_tabs { BrowserTab, css }
import server/scenarios { wait }
import ../share/wordings { Wording }
import ./circumstances
import ./main { play }
import ./projects
import ./rows { Facts }
import ./helpers/accounts { invited, signed_in }
import ./helpers/actions {
  add_circumstance, correct_project, delete_project, reword_circumstance, set_circumstances,
}
import ./helpers/list_changes { ListChange, change_list }
import ./helpers/screens { open_tick_projects }
import ./helpers/trial_book { TrialBook }

with scenarios, test_tabs

fn listed(tab: BrowserTab) -> List<Text> { tab.texts(css("td label")) }

fn ticked(tab: BrowserTab) -> List<Text> { listed(tab).filter(it => tab.is_checked(it)) }

test "an editor sees every project, and a box that's pressed twice saves nothing" {
  play(() => {
    book = TrialBook.with_metered()
    tab = open_tick_projects(book.ed, "Rural")
    expect listed(tab) == ["Bridges", "Ferry", "Port", "Pumps", "Roads", "Springs", "Taps", "Wells"]
    expect ticked(tab) == ["Ferry", "Pumps", "Springs", "Wells"]
    expect tab.texts(css("td"))[..4] == ["Bridges", "Malawi", "Transport", "2020"]
    for _ in 0..2 { tab.click("Taps") }
    tab.click("Save")
    expect tab.is_visible("0 projects changed.") and tab.address() == "/circumstances"
    expect book.projects_with("Rural") == ["Ferry", "Pumps", "Springs", "Wells"]
    for lesson in ["Fees", "Stages", "Training"] { expect book.later_history(lesson) == [] }
  })
}

test "it shows the circumstance's name and meaning, even with no projects" {
  play(() => {
    (ed, _) = invited("Ed", :editor)
    reword_circumstance(ed, add_circumstance(ed, "Metered"), it => Wording {
      ..it,
      meaning: "By use.",
    })

    tab = open_tick_projects(ed, "Metered")
    expect tab.texts(css("hgroup > *")) == ["Tick projects", "Metered", "By use."]
    expect tab.is_visible("No project has been recorded yet.")
  })
}

test "an evaluator and a planner aren't offered it, or shown it at its address" {
  play(() => {
    book = TrialBook.with_metered()
    for other in [book.bo, book.pat] {
      tab = other.open_tab("/circumstances")
      expect tab.is_visible("Rural") and not tab.is_visible("Change Rural")
      tab.visit("/circumstances/{book.id("Rural")}/projects")
      expect tab.texts(css("h1")) == ["Only an editor can do that."]
    }
  })
}

test "a search goes by name alone, loses no ticks, and doesn't save at Enter" {
  play(() => {
    book = TrialBook.with_metered()
    tab = open_tick_projects(book.ed, "Rural")
    for name in ["Pumps", "Port"] {
      tab.type("Search by name", name)
      expect listed(tab) == [name]  // Port is also in Transport.
      tab.click(name)
      tab.press_in("Search by name", "enter")
    }

    tab.type("Search by name", "")
    expect ticked(tab) == ["Ferry", "Port", "Springs", "Wells"]
    tab.type("Search by name", "Malawi")
    expect listed(tab) == [] and tab.is_visible("You've changed 2 boxes.")
    tab.click("Save")
    expect tab.is_visible("2 projects changed.")
    expect book.signs()[..2] == ["Fees: Rural; Private operator", "Stages: Staged; Rural"]
    expect book.later_history("Fees") == ["Ed corrected Pumps. Unticked: Rural."]
    expect book.later_history("Stages") == ["Ed corrected Port. Ticked: Rural."]
    expect book.later_history("Training") == []
  })
}

test "what others correct meanwhile stays, whether or not the page has heard of it" {
  play(() => {
    book = TrialBook.with_metered()
    tab = open_tick_projects(book.ed, "Staged")
    for name in ["Wells", "Ferry"] { tab.click(name) }
    has_heard = each(true, false)
    if not has_heard { tab.set_network(:offline) }
    correct_project(book.bo, book.id("Wells"), it => Facts { ..it, country: "Zambia" })
    set_circumstances(book.bo, book.id("Ferry"), [book.id("Rural"), book.id("Staged")])
    set_circumstances(book.bo, book.id("Port"), [book.id("Staged")])
    if has_heard { wait(20s) }
    expect tab.is_checked("Port") == has_heard
    tab.set_network(:ok)
    tab.click("Save")
    expect tab.is_visible("1 project changed.")
    expect book.projects_with("Staged") == ["Bridges", "Ferry", "Port", "Roads", "Springs", "Wells"]
    expect book.pat.send(Server.projects.one(book.id("Wells"))).project.facts.country == "Zambia"
  })
}

test "taking back a tick doesn't undo the same tick by someone else" {
  play(() => {
    book = TrialBook.with_metered()
    tab = open_tick_projects(book.ed, "Metered")
    tab.click("Port")
    set_circumstances(book.bo, book.id("Port"), [book.id("Metered")])
    wait(20s)
    tab.click("Port")
    expect ticked(tab) == ["Port"] and tab.is_visible("You've changed 0 boxes.")
    tab.click("Save")
    expect book.projects_with("Metered") == ["Port"]
  })
}

test "an author's boxes are locked on the projects that others have cited against them" {
  play(() => {
    tab = open_tick_projects(TrialBook().ann, "Rural")
    expect listed(tab).filter(it => tab.is_disabled(it)) == ["Ferry", "Port", "Pumps", "Taps"]
    expect tab.count(css("td small")) == 4
  })
}

test "a link asks before it loses ticks, and Cancel saves none" {
  play(() => {
    book = TrialBook.with_metered()
    tab = open_tick_projects(book.ed, "Metered")
    tab.click("Wells")
    tab.click("Lessons")
    expect ticked(tab) == ["Wells"]
    tab.click("Cancel")
    expect tab.address() == "/circumstances" and book.projects_with("Metered") == []
  })
}

test "a retired circumstance has no such screen" {
  play(() => {
    book = TrialBook.with_metered()
    book.ed.send(Server.circumstances.set_retired(book.id("Metered"), true))
    tab = book.ed.open_tab("/circumstances")
    tab.click("Change Metered")
    expect tab.is_visible("Bring back") and not tab.is_visible("Tick projects")
    tab.visit("/circumstances/{book.id("Metered")}/projects")
    expect tab.is_visible("That circumstance has been retired or deleted.") and listed(tab) == []
  })
}

// ## What can stop a save

test "once the circumstance is reworded, no press saves until the editor accepts the new words" {
  play(() => {
    book = TrialBook.with_metered()
    tab = open_tick_projects(book.ed, "Metered")
    tab.click("Wells")
    has_heard = each(true, false)
    if not has_heard { tab.set_network(:offline) }
    change_list(signed_in("admin"), :rename("Metered", "Solar"))
    if has_heard { wait(20s) }
    tab.set_network(:ok)
    for _ in 0..2 {
      tab.click("Save")
      expect tab.is_visible("That circumstance has been reworded, so nothing was saved.")
    }

    expect book.projects_with("Solar") == [] and tab.texts(css("h1")) == ["Metered"]
    expect tab.has_text(css(".alert"), "It has been reworded as “Solar”.")
    tab.click("Use the new words")
    expect tab.texts(css("h1")) == ["Solar"]
    tab.click("Save")
    expect book.projects_with("Solar") == ["Wells"]
  })
}

test "once it's retired or deleted, a press saves nothing, says why, and keeps the ticks" {
  play(() => {
    book = TrialBook.with_metered()
    (tab, admin) = (open_tick_projects(book.ed, "Metered"), signed_in("admin"))
    tab.click("Wells")
    (change, why) = each<(ListChange, Str)>(
      (:retire("Metered"), "That circumstance has been retired, so nothing was saved."),
      (:delete("Metered"), "That circumstance is no longer on the list."),
    )

    change_list(admin, change)
    wait(20s)
    expect tab.is_visible("That circumstance has been retired or deleted.")
    tab.click("Save")
    expect tab.is_visible(why) and ticked(tab) == ["Wells"]
    expect book.projects_with("Metered") == []
  })
}

test "a deleted project stops the save until it's left out, and only if its box was changed" {
  play(() => {
    var book = TrialBook.with_metered()
    for name in ["Dam", "Weir"] { book.record(name, :energy, []) }
    tab = open_tick_projects(book.ed, "Metered")
    for name in ["Dam", "Wells"] { tab.click(name) }
    for name in ["Dam", "Weir"] { delete_project(book.bo, book.id(name)) }
    wait(20s)
    tab.click("Save")
    expect tab.is_visible("A project whose box you changed has been deleted, so nothing was saved.")
    expect book.projects_with("Metered") == []
    expect tab.texts(css(".alert button")) == ["Leave out Dam"]
    tab.click("Leave out Dam")
    tab.click("Save")
    expect tab.is_visible("1 project changed.") and book.projects_with("Metered") == ["Wells"]
  })
}

test "a project that's cited against the editor meanwhile stops the save until it's put back" {
  play(() => {
    book = TrialBook()
    tab = open_tick_projects(book.ann, "Rural")
    for name in ["Bridges", "Roads"] { tab.click(name) }
    book.contradict("Fees", "Roads", "Here too.")
    wait(20s)
    tab.click("Save")
    expect tab.has_text(css(".form-error"), "Roads: Someone else has cited this project")
    tab.click("Roads")
    expect tab.is_disabled("Roads")
    tab.click("Save")
    expect book.projects_with("Rural") == ["Bridges", "Ferry", "Pumps", "Springs", "Wells"]
  })
}

import test_tabs { css }
import server/scenarios { wait }
import ../share/wordings { Wording }
import ./circumstances
import ./main { play }
import ./helpers/accounts { invited }
import ./helpers/actions {
  add_circumstance, delete_circumstance, delete_project, facts_of, record_facts, record_project,
  reword_circumstance, set_circumstances,
}

with scenarios

test "a project is refused if it's unfinished, is already there, or has an unlisted circumstance" {
  play(() => {
    (ann, _) = invited("ann", :evaluator)
    _ = record_facts(ann, facts_of("Wells", [], year: 2027))
    expect record_facts(ann, facts_of("Dam", [], year: 2028)) fails e
      and e.message.contains("Only a finished project")
    expect record_project(ann, "wells ") fails e and e.message.contains("already in the book")
    expect record_project(ann, "Dam", ["lunar"]) fails e
      and e.message.contains("no longer on the list")
    expect ann.send(Server.projects.list()).size == 1
  })
}

test "only its recorder and editors may change a project, and only they are offered that" {
  play(() => {
    ((ann, _), (edith, _)) = (invited("ann", :evaluator), invited("edith", :editor))
    (rural, wells) = (add_circumstance(edith, "Rural"), record_project(ann, "Wells"))
    for (other, _) in [invited("bo", :evaluator), invited("pat")] {
      expect not other.send(Server.projects.one(wells)).may_change
      expect set_circumstances(other, wells, [rural]) fails e and e.kind is :forbidden
      expect delete_project(other, wells) fails e and e.kind is :forbidden
    }

    expect edith.send(Server.projects.one(wells)).may_change
    set_circumstances(edith, wells, [rural, rural])
    expect ann.send(Server.projects.list())[0].circumstances == ["Rural"]
    expect ann.send(Server.projects.one(wells)).recorder == "ann"
    delete_project(ann, wells)
  })
}

test "a circumstance that a project has can be retired, but not reworded or deleted" {
  play(() => {
    (edith, _) = invited("edith", :editor)
    rural = add_circumstance(edith, "Rural")
    wells = record_project(edith, "Wells", [rural])
    expect reword_circumstance(edith, rural, it => Wording { ..it, name: "Urban" }) fails e
      and e.message.contains("in use")
    expect delete_circumstance(edith, rural) fails e and e.message.contains("in use")
    edith.send(Server.circumstances.set_retired(rural, true))
    set_circumstances(edith, wells, [rural])
    expect record_project(edith, "Dam", [rural]) fails e and e.message.contains("no longer on")
    expect edith.send(Server.projects.list())[0].circumstances == ["Rural"]
  })
}

// ## Through the page

test "an evaluator records a project, corrects it and deletes it" with test_tabs {
  play(() => {
    invited("edith", :editor).0.send(Server.circumstances.add_suggested())
    tab = invited("ann", :evaluator).0.open_tab("/projects")
    expect tab.is_visible("No project has been recorded yet.")
    tab.click("Record a project")
    tab.type("Name", "Wells")
    tab.type("Country", "Malawi")
    tab.type("Sector", "water")
    tab.type("Year it finished", "2031")
    for name in ["Rural", "Locally run"] { tab.click(name) }
    tab.click("Record it")
    expect tab.is_visible("Only a finished project can be recorded.")
    tab.type("Year it finished", "2021")
    tab.click("Record it")
    expect tab.is_visible("Water · Malawi · finished in 2021 · recorded by ann")
    expect tab.texts(css("h3")) == ["Locally run", "Rural"]

    tab.click("Correct")
    for name in ["Rural", "Upkeep budget"] { tab.click(name) }
    tab.click("Save")
    tab.click("Circumstances")
    expect tab.texts(css("[aria-label=Money] .count")) == ["0 projects", "1 project"]
    tab.click("Projects")
    expect tab.texts(css("tbody li")) == ["Locally run", "Upkeep budget"]
    expect tab.texts(css("tbody tr > *"))[..4] == ["Wells", "Malawi", "Water", "2021"]

    tab.type("Search", "upkeep")
    wait(1s)
    tab.click("Wells")
    tab.click("Delete")
    tab.click("Delete it")
    expect tab.address() == "/projects" and tab.is_visible("No project has been recorded yet.")
  })
}

import test_tabs { css }
import server/scenarios { becomes_true, wait }
import ./circumstances
import ./main { play }
import ./rows { Wording }
import ./helpers/accounts { invited }
import ./helpers/actions { add_circumstance, delete_circumstance, delete_project, facts_of, record_facts, record_project, reword_circumstance, set_circumstances }
import ./helpers/list_changes { ListChange, change_list }

with scenarios

test "a project is refused if it's unfinished, is already there, or has an unlisted circumstance" {
  play(() => {
    (ann, _) = invited("ann", :evaluator)
    _ = record_facts(ann, facts_of("Wells", [], year: 2027))
    expect record_facts(ann, facts_of("Dam", [], year: 2028)) fails e
      and e.message.contains("Only a finished project")
    expect record_project(ann, "wells ") fails e and e.message.contains("already in the book")
    expect record_project(ann, "Dam", ["lunar"]) fails e
      and e.message.contains("no longer on the list")
    expect ann.send(Server.projects.list()).size == 1
  })
}

test "only its recorder and editors may change a project, and only they are offered that" {
  play(() => {
    ((ann, _), (edith, _)) = (invited("ann", :evaluator), invited("edith", :editor))
    (rural, wells) = (add_circumstance(edith, "Rural"), record_project(ann, "Wells"))
    for (other, _) in [invited("bo", :evaluator), invited("pat")] {
      expect not other.send(Server.projects.one(wells)).may_change
      expect set_circumstances(other, wells, [rural]) fails e and e.kind is :forbidden
      expect delete_project(other, wells) fails e and e.kind is :forbidden
    }

    expect edith.send(Server.projects.one(wells)).may_change
    set_circumstances(edith, wells, [rural, rural])
    expect ann.send(Server.projects.list())[0].circumstances == ["Rural"]
    expect ann.send(Server.projects.one(wells)).recorder == "ann"
    delete_project(ann, wells)
  })
}

test "a circumstance that a project has can be retired, but not reworded or deleted" {
  play(() => {
    (edith, _) = invited("edith", :editor)
    rural = add_circumstance(edith, "Rural")
    wells = record_project(edith, "Wells", [rural])
    expect reword_circumstance(edith, rural, it => Wording { ..it, name: "Urban" }) fails e
      and e.message.contains("in use")
    expect delete_circumstance(edith, rural) fails e and e.message.contains("in use")
    edith.send(Server.circumstances.set_retired(rural, true))
    set_circumstances(edith, wells, [rural])
    expect record_project(edith, "Dam", [rural]) fails e and e.message.contains("no longer on")
    expect edith.send(Server.projects.list())[0].circumstances == ["Rural"]
  })
}

// ## Through the page

test "an evaluator records a project, corrects it and deletes it" with test_tabs {
  play(() => {
    invited("edith", :editor).0.send(Server.circumstances.add_suggested())
    tab = invited("ann", :evaluator).0.open_tab("/projects")
    expect tab.is_visible("No project has been recorded yet.")
    tab.click("Record a project")
    tab.type("Name", "Wells")
    tab.type("Country", "Malawi")
    tab.type("Sector", "water")
    tab.type("Year it finished", "2031")
    for name in ["Rural", "Locally run"] { tab.click(name) }
    tab.click("Record it")
    expect tab.is_visible("Only a finished project can be recorded.")
    tab.type("Year it finished", "2021")
    tab.click("Record it")
    expect tab.is_visible("Water · Malawi · finished in 2021 · recorded by ann")
    expect tab.texts(css("h3")) == ["Locally run", "Rural"]

    tab.click("Correct")
    for name in ["Rural", "Upkeep budget"] { tab.click(name) }
    tab.click("Save")
    tab.click("Circumstances")
    expect tab.texts(css("[aria-label=Money] .count")) == ["0 projects", "1 project"]
    tab.click("Projects")
    expect tab.texts(css("tbody li")) == ["Locally run", "Upkeep budget"]
    expect tab.texts(css("tbody tr > *"))[..4] == ["Wells", "Malawi", "Water", "2021"]

    tab.type("Search", "upkeep")
    wait(1s)
    tab.click("Wells")
    tab.click("Delete")
    tab.click("Delete it")
    expect tab.address() == "/projects" and tab.is_visible("No project has been recorded yet.")
  })
}

test "a circumstance that goes while it's ticked on an open form can be unticked" with test_tabs {
  play(() => {
    (edith, _) = invited("edith", :editor)
    (_, wells) = (add_circumstance(edith, "Rural"), record_project(edith, "Wells"))
    tab = edith.open_tab("/projects/{wells}/edit")
    tab.click("Rural")
    change_list(edith, each<ListChange>(:retire("Rural"), :delete("Rural")))
    expect becomes_true(15s, () => tab.is_visible("Untick it"))
    tab.click("Untick it")

    // The first press only tells her that the list has changed.
    tab.click("Save")
    expect tab.has_text(css("form"), "this has changed since you opened it")
    tab.click("Save")
    expect tab.is_visible("It had none of those on the list.")
  })
}

test "a tick isn't saved on words that an editor gave it on the way" with test_tabs {
  play(() => {
    ((ann, _), (ed, _)) = (invited("ann", :evaluator), invited("ed", :editor))
    rural = add_circumstance(ed, "Rural")
    tab = ann.open_tab("/projects/{record_project(ann, "Wells")}/edit")
    tab.click("Rural")
    tab.set_network(:late_request(5s))
    tab.click("Save")
    reword_circumstance(ed, rural, it => Wording { ..it, name: "Urban" })
    wait(20s)
    expect ed.send(Server.projects.list())[0].circumstances.is_empty()
  })
}

test "a project is only saved against the list that its evaluator has seen" with test_tabs {
  play(() => {
    ((ann, _), (ed, _)) = (invited("ann", :evaluator), invited("ed", :editor))
    for name in ["Rural", "Urban"] { _ = add_circumstance(ed, name) }
    change_list(ed, :retire("Urban"))
    (wells, is_new) = (record_project(ann, "Wells"), each(true, false))
    tab = ann.open_tab(if is_new { "/projects/new" } else { "/projects/{wells}/edit" })
    save = if is_new { "Record it" } else { "Save" }
    tab.type("Name", "Pumps")
    tab.type("Country", "Malawi")
    tab.type("Sector", "water")
    tab.type("Year it finished", "2021")

    // The list changes either while they're typing, or while their save is on its way.
    is_on_its_way = each(true, false)
    if is_on_its_way {
      tab.set_network(:late_request(5s))
      tab.click(save)
    }

    (change, new_name) = each<(ListChange, Str)>(
      (:add("Coastal"), "Coastal"),
      (:rename("Rural", "Coastal"), "Coastal"),
      (:bring_back("Urban"), "Urban"),
    )

    change_list(ed, change)
    tab.set_network(:ok)
    wait(20s)
    if not is_on_its_way { tab.click(save) }
    expect ed.send(Server.projects.list()).map(it => it.name) == ["Wells"]
    expect tab.is_visible("New on the list since you began: {new_name}.")
    tab.click(save)
    expect tab.texts(css("h1")) == ["Pumps"]
  })
}

import test_tabs { css }
import server/scenarios { anonymous }
import ./main { play }
import ./helpers/accounts { invited }
import ./helpers/actions {
  add_circumstance, cite_project, record_project, withdraw_citation, write_lesson,
}
import ./helpers/list_changes { change_list }
import ./helpers/screens { history_shown }
import ./helpers/trial_book { TrialBook }

with scenarios

test "an evaluator can't add to the list, and a visitor can't read it" {
  play(() => {
    (evaluator, _) = invited("ann", :evaluator)
    expect add_circumstance(evaluator, "Rural") fails e and e.kind is :forbidden
    expect anonymous().send(Server.circumstances.list()) fails e and e.kind is :signed_out
  })
}

test "an editor starts from the suggested list, which can't be added twice" with test_tabs {
  play(() => {
    (editor, _) = invited("edith", :editor)
    tab = editor.open_tab("/circumstances")
    tab.click("Start from a suggested list")
    expect tab.texts(css("[aria-label=Money] h3")) == ["Local co-payment", "Upkeep budget"]
    expect editor.send(Server.circumstances.add_suggested()) fails e
      and e.message.contains("already started")
  })
}

test "an editor adds, rewords, retires and deletes a circumstance" with test_tabs {
  play(() => {
    tab = invited("edith", :editor).0.open_tab("/circumstances")
    tab.click("Add a circumstance")
    tab.type("Name", "Costal")
    tab.click("Add")
    tab.click("Change Costal")
    tab.click("Reword")
    tab.type("Name", "Coastal")
    tab.click("Save")
    tab.click("Change Coastal")
    tab.click("Retire")
    expect tab.texts(css("h3")) == ["Coastal"] and tab.is_visible("Retired")

    tab.click("Change Coastal")
    tab.click("Delete")
    tab.click("Delete it")
    expect tab.count(css("h3")) == 0
  })
}

test "a retired circumstance is only offered on a project that has it, until it's unticked"
    with test_tabs {
  play(() => {
    book = TrialBook()
    change_list(book.ed, :retire("Locally run"))
    (tab, wells_form) = (book.bo.open_tab("/projects/new"), "/projects/{book.id("Wells")}/edit")
    expect tab.texts(css(".choice label")) == ["Private operator", "Rural", "Staged"]

    tab.visit(wells_form)
    expect tab.is_checked("Locally run")
    tab.click("Locally run")
    tab.click("Save")
    tab.visit(wells_form)
    expect tab.texts(css(".choice label")) == ["Private operator", "Rural", "Staged"]

    tab.visit("/lessons/{book.id("Training")}?show=history")
    expect history_shown(tab)[..2] == [
      "Bo corrected Wells. Unticked: Locally run.",
      "Ed retired the circumstance “Locally run”.",
    ]
  })
}

test "an author can't retire what a project that's cited against them has" with test_tabs {
  play(() => {
    ((ann, _), (ed, _)) = (invited("ann", :admin), invited("ed", :editor))
    (fees, private) = (write_lesson(ann, "Fees help"), add_circumstance(ann, "Private"))
    pumps = record_project(ann, "Pumps", [private])
    _ = cite_project(ann, fees, pumps, :contradicts)
    against = cite_project(ed, fees, pumps, :contradicts)
    expect ann.send(Server.circumstances.set_retired(private, true)) fails e
      and e.kind is :forbidden

    tab = ann.open_tab("/circumstances")
    tab.click("Change Private")
    tab.click("Retire")
    expect tab.screen().contains("another editor has to retire it")
      and not tab.is_visible("Retired")

    // Bringing it back hides nothing, and her own contrary citation doesn't bind her.
    ed.send(Server.circumstances.set_retired(private, true))
    ann.send(Server.circumstances.set_retired(private, false))
    withdraw_citation(ed, against)
    ann.send(Server.circumstances.set_retired(private, true))
  })
}

test "an author can't retire what a project that's cited against them lacks, if it's in use" {
  play(() => {
    ((ann, _), (ed, _)) = (invited("ann", :admin), invited("ed", :editor))
    (local, rural) = (add_circumstance(ann, "Locally run"), add_circumstance(ann, "Rural"))
    fees = write_lesson(ann, "Fees help")
    _ = cite_project(ann, fees, record_project(ann, "Wells", [local, rural]), :supports)
    _ = cite_project(ed, fees, record_project(ann, "Mains", [local]), :supports)
    _ = cite_project(ed, fees, record_project(ann, "Pumps"), :contradicts)
    for id in [local, rural] {
      expect ann.send(Server.circumstances.set_retired(id, true)) fails e and e.kind is :forbidden
      ed.send(Server.circumstances.set_retired(id, true))
    }

    ann.send(Server.circumstances.set_retired(add_circumstance(ann, "Unused"), true))
  })
}

test "nor can they retire it while their own citation is withdrawn for a moment" {
  play(() => {
    ((ann, _), (bo, _)) = (invited("ann", :editor), invited("bo", :evaluator))
    (fees, local) = (write_lesson(ann, "Fees help"), add_circumstance(ann, "Locally run"))
    own = cite_project(ann, fees, record_project(ann, "Wells", [local]), :supports)
    _ = cite_project(bo, fees, record_project(bo, "Pumps"), :contradicts)
    withdraw_citation(ann, own)
    expect ann.send(Server.circumstances.set_retired(local, true)) fails e and e.kind is :forbidden
  })
}

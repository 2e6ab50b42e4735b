import test_tabs { css }
import server/scenarios { wait }
import ./circumstances
import ./lessons
import ./main { play }
import ./rows { Statement }
import ./helpers/accounts { invited, joined }
import ./helpers/actions {
  add_circumstance, add_limit, change_stance, cite_project, lift_first_limit, record_project,
  reword_lesson, set_circumstances, withdraw_citation, write_lesson,
}
import ./helpers/screens { history_shown }

test "a lesson's history has all that changed its claim, evidence or limits"
    with scenarios, test_tabs {
  play(() => {
    ((ann, _), (ed, _)) = (invited("Ann", :evaluator), invited("Ed", :editor))
    (rural, urban) = (add_circumstance(ed, "Rural"), add_circumstance(ed, "Urban"))
    (wells, pumps) = (record_project(ann, "Wells", [urban]), record_project(ann, "Pumps"))
    (fees, _) = (write_lesson(ann, "Fees halp"), write_lesson(ann, "Another"))
    for _ in 0..2 { reword_lesson(ann, fees, "Fees help") }
    change_stance(ann, cite_project(ann, fees, wells, :contradicts), wells, :supports)
    _ = cite_project(ed, fees, wells, :supports)
    against = cite_project(ed, fees, pumps, :contradicts, "They broke.")
    for _ in 0..2 { set_circumstances(ed, wells, [rural]) }
    add_limit(ed, fees, rural)
    lift_first_limit(ed, fees)
    withdraw_citation(ed, against)
    for id in [rural, rural, urban] { ed.send(Server.circumstances.set_retired(id, true)) }
    ed.send(Server.circumstances.set_retired(rural, false))

    tab = ann.open_tab("/lessons/{fees}")
    tab.click("History")
    expect history_shown(tab) == [
      "Ed brought back the circumstance “Rural”.",
      "Ed retired the circumstance “Rural”.",
      "Ed withdrew their citation of Pumps. It was contrary: “They broke.”",
      "Ed lifted the limit “Rural”.",
      "Ed added the limit “Rural”.",
      "Ed corrected Wells. Ticked: Rural. Unticked: Urban.",
      "Ed cited Pumps as contrary.",
      "Ed cited Wells as supporting.",
      "Ann revised their citation of Wells. It was contrary: “See the report.”",
      "Ann cited Wells as contrary.",
      "Ann reworded the claim, which was “Fees halp”.",
      "Ann wrote the lesson.",
    ]
  })
}

test "a planner sees what a contradicted lesson's reasoning and sector were"
    with scenarios, test_tabs {
  play(() => {
    ((ann, _), (bo, _)) = (invited("Ann", :evaluator), invited("Bo", :evaluator))
    (reasoning, entry) = each(
      ("Holds everywhere", "Ann changed the reasoning. It was: “Holds everywhere”"),
      ("", "Ann changed the reasoning, which was blank."),
    )

    fees =
      ann.send(Server.lessons.write(Statement { claim: "Fees help", sector: :water, reasoning }))
    _ = cite_project(bo, fees, record_project(bo, "Pumps"), :contradicts)
    wait(2h)
    authors = ann.open_tab("/lessons/{fees}")

    // The second save changes nothing.
    for _ in 0..2 {
      authors.click("Edit")
      authors.type("Why it might be true", "Holds in villages")
      authors.type("Sector", "health")
      authors.click("Save")
    }

    tab = joined("pat").open_tab("/lessons/{fees}")
    tab.click("History")
    expect history_shown(tab) == [
      "Ann changed the sector, which was Water.",
      entry,
      "Bo cited Pumps as contrary.",
      "Ann wrote the lesson.",
    ]
    expect tab.texts(css(".history time")) == ["now", "now", "2 hours ago", "2 hours ago"]
  })
}

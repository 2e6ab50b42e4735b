import test_tabs { BrowserTab, css }
import server/scenarios { TestClient, wait }
import ../share/wordings { Wording }
import ./circumstances
import ./lessons
import ./main { play }
import ./people
import ./projects
import ./rows { Facts }
import ./helpers/accounts { invited }
import ./helpers/actions {
  add_circumstance, change_stance, cite_project, correct_project, delete_lesson, delete_project,
  look_at, record_project, reword_circumstance, reword_lesson, set_circumstances, sides,
  withdraw_citation, write_lesson,
}

with scenarios

test "an author who is an admin, and recorded the project, can't get rid of contrary evidence" {
  play(() => {
    ((ann, _), (bo, bo_id)) = (invited("ann", :admin), invited("bo", :evaluator))
    fees = write_lesson(ann, "Fees help")
    pumps = record_project(ann, "Pumps", [add_circumstance(ann, "Rural")])
    against = cite_project(bo, fees, pumps, :contradicts)
    as_entered = ann.send(Server.lessons.one(fees))
    expect not as_entered.evidence.contrary[0].testimonies[0].may_change

    expect withdraw_citation(ann, against) fails e and e.kind is :forbidden
    expect change_stance(ann, against, pumps, :supports) fails e and e.kind is :forbidden
    expect set_circumstances(ann, pumps, []) fails e and e.message.contains("a lesson of yours")
    expect delete_project(ann, pumps) fails e and e.message.contains("a lesson of yours")
    expect reword_lesson(ann, fees, "Fees hurt") fails e and e.message.contains("can't be reworded")
    expect delete_lesson(ann, fees) fails e and e.message.contains("can't be deleted")
    ann.send(Server.people.set_role(bo_id, :planner))
    ann.send(Server.people.set_disabled(bo_id, true))
    expect ann.send(Server.people.withdraw(bo_id)) fails _
    expect ann.send(Server.people.invite("Nobody", "bo@example.com", :planner)) fails _
    expect ann.send(Server.lessons.one(fees)) == as_entered
  })
}

test "another editor can correct a contrary project, and its citer can withdraw it" {
  play(() => {
    ((ann, _), (bo, _)) = (invited("ann", :evaluator), invited("bo", :editor))
    (fees, pumps) = (write_lesson(ann, "Fees help"), record_project(ann, "Pumps"))
    against = cite_project(bo, fees, pumps, :contradicts)
    set_circumstances(bo, pumps, [add_circumstance(bo, "Rural")])
    expect delete_project(bo, pumps) fails e and e.message.contains("A lesson cites this project")
    withdraw_citation(bo, against)
    delete_project(ann, pumps)
    delete_lesson(ann, fees)
  })
}

test "an author is free to change contrary evidence that they entered themselves" {
  play(() => {
    (ann, _) = invited("ann", :evaluator)
    (fees, pumps) = (write_lesson(ann, "Fees help"), record_project(ann, "Pumps"))
    own = cite_project(ann, fees, pumps, :contradicts)
    set_circumstances(ann, pumps, [])
    reword_lesson(ann, fees, "Fees hurt")
    change_stance(ann, own, pumps, :supports)
    expect sides(ann, fees) == ("Pumps", "")
  })
}

test "citing a project first doesn't shut out someone who disagrees" {
  play(() => {
    ((ann, _), (bo, _)) = (invited("ann", :evaluator), invited("bo", :evaluator))
    (fees, pumps) = (write_lesson(ann, "Fees help"), record_project(ann, "Pumps"))
    _ = cite_project(ann, fees, pumps, :supports)
    _ = cite_project(bo, fees, pumps, :contradicts)
    _ = cite_project(invited("cy", :evaluator).0, fees, pumps, :supports)
    expect cite_project(ann, fees, pumps, :supports) fails e and e.message.contains("already cited")
    expect cite_project(invited("pat").0, fees, pumps, :supports) fails e and e.kind is :forbidden
    expect sides(ann, fees) == ("Pumps", "Pumps")
  })
}

test "a finding isn't saved on a claim that has been reworded since it was read" {
  play(() => {
    ((ann, _), (bo, _)) = (invited("ann", :evaluator), invited("bo", :evaluator))
    (fees, pumps) = (write_lesson(ann, "Fees help"), record_project(ann, "Pumps"))
    reword_lesson(ann, fees, "Fees hurt")
    seen = Seen.of(CitedClaim { lesson_id: fees, claim: "Fees help" })
    finding = Finding { stance: :supports, note: "They did." }
    citing = Server.citations.cite(seen, look_at(bo, pumps), finding, pumps)
    expect bo.send(citing) fails e and e.code == "changed_elsewhere"
  })
}

// ## The project that was shown

// Ann is an editor, who wrote the lesson and recorded Pumps and Wells. The tab is Bo's.
data Citing {
  ann: TestClient,
  tab: BrowserTab,
  fees: Text,
  pumps: Text,
  wells: Text,
  local: Text,
  private: Text,
}

// Bo has chosen Pumps and filled in the dialog, but hasn't pressed its button.
fn begin_citing() -> Citing {
  ((ann, _), (bo, _)) = (invited("ann", :editor), invited("bo", :evaluator))
  (local, private) = (add_circumstance(ann, "Locally run"), add_circumstance(ann, "Privately run"))
  (pumps, wells) =
    (record_project(ann, "Pumps", [local, private]), record_project(ann, "Wells", [local]))
  fees = write_lesson(ann, "Fees help")
  tab = bo.open_tab("/lessons/{fees}")
  tab.click("Cite a project")
  tab.type("Project", "malawi")
  tab.click(css("[role=option]", text: "Pumps"))
  tab.click("It contradicts the lesson")
  tab.type("What did you find?", "They broke.")
  Citing { ann, tab, fees, pumps, wells, local, private }
}

test "a citation isn't saved on a project that has lost a tick since it was chosen" with test_tabs {
  play(() => {
    Citing { ann, tab, fees, pumps, private, .. } = begin_citing()
    first_shown = tab.texts(css("dialog .profile li b"))
    set_circumstances(ann, pumps, [private])
    tab.click("Cite it")
    expect sides(ann, fees) == ("", "")
    expect tab.has_text(css("dialog form"), "has changed")
    expect first_shown == ["Locally run", "Privately run"]
    expect tab.texts(css("dialog .profile li b")) == ["Privately run"]
    expect tab.is_checked("It contradicts the lesson")
    expect tab.value("What did you find?") == "They broke."

    tab.click("Cite it")
    expect sides(ann, fees) == ("", "Pumps") and tab.texts(css(".note")) == ["They broke."]
  })
}

// What Ann might do meanwhile, and whether that changes what Bo's dialog shows.
table Meddling                     | is_shown: Bool {
  rename                           | true
  swap_names                       | true
  move                             | true
  refile                           | true
  redate                           | true
  rewrite_summary                  | true
  tick                             | true
  untick                           | true
  rename_its_circumstance          | true
  redefine_its_circumstance        | true
  reword_claim                     | true
  reword_claim_and_untick          | true
  save_unchanged_and_correct_wells | false
  add_to_the_list                  | false
  cite_it_elsewhere                | false
}

fn Citing.meddle(self, meddling: Meddling) {
  match meddling {
    :rename => correct_project(@ann, @pumps, it => Facts { ..it, name: "Taps" })
    :swap_names => {
      correct_project(@ann, @pumps, it => Facts { ..it, name: "Taps" })
      correct_project(@ann, @wells, it => Facts { ..it, name: "Pumps" })
    }
    :move => correct_project(@ann, @pumps, it => Facts { ..it, country: "Zambia" })
    :refile => correct_project(@ann, @pumps, it => Facts { ..it, sector: :health })
    :redate => correct_project(@ann, @pumps, it => Facts { ..it, finished_in: 1999 })
    :rewrite_summary => correct_project(@ann, @pumps, it => Facts { ..it, summary: "They held." })
    :tick => set_circumstances(@ann, @pumps, [@local, @private, add_circumstance(@ann, "Rural")])
    :untick => set_circumstances(@ann, @pumps, [])
    :rename_its_circumstance => @reword_private(it => Wording { ..it, name: "State run" })
    :redefine_its_circumstance => @reword_private(it => Wording { ..it, meaning: "By a charity." })
    :reword_claim => reword_lesson(@ann, @fees, "Fees hurt")
    :reword_claim_and_untick => {
      reword_lesson(@ann, @fees, "Fees hurt")
      set_circumstances(@ann, @pumps, [])
    }
    :save_unchanged_and_correct_wells => {
      correct_project(@ann, @pumps, it => copy it)
      correct_project(@ann, @wells, it => Facts { ..it, name: "Springs", circumstance_ids: [] })
    }
    :add_to_the_list => _ = add_circumstance(@ann, "Rural")
    :cite_it_elsewhere =>
      _ = cite_project(@ann, write_lesson(@ann, "Pumps last"), @pumps, :supports)
  }
}

// A circumstance can only be reworded while no project has it. Pumps ends with the same ids.
fn Citing.reword_private(self, reworded: fn(Wording) -> Wording) {
  set_circumstances(@ann, @pumps, [@local])
  reword_circumstance(@ann, @private, reworded)
  set_circumstances(@ann, @pumps, [@local, @private])
}

type Timing = long_before | just_before | on_its_way | while_offline

test "one press is stopped just when something that the dialog showed has changed" with test_tabs {
  set_time_limit(5m)
  play(() => {
    citing = begin_citing()
    Citing { ann, tab, fees, pumps, .. } = citing
    (meddling, timing) = (each(Meddling.all), each(Timing.all))
    if timing is :on_its_way {
      tab.set_network(:late_request(5s))
      tab.click("Cite it")
    }

    if timing is :while_offline { tab.set_network(:offline) }
    citing.meddle(meddling)
    if timing is :while_offline { wait(1m) }
    tab.set_network(:ok)
    if timing is :long_before | :while_offline { wait(1m) }
    if timing is not :on_its_way { tab.click("Cite it") }
    wait(20s)

    if meddling.is_shown {
      expect sides(ann, fees) == ("", "")
      expect tab.has_text(css("dialog form"), "has changed")
      expect_shows_project(tab, ann, pumps)
      tab.click("Cite it")
    }

    contrary = ann.send(Server.lessons.one(fees)).evidence.contrary
    expect contrary.map(it => it.project.id) == [pumps]
    expect tab.texts(css(".note")) == ["They broke."]
  })
}

fn expect_shows_project(tab: BrowserTab, reader: TestClient, id: Str) {
  facts = reader.send(Server.projects.one(id)).project.facts
  had = reader.send(Server.circumstances.list()).filter(it => facts.circumstance_ids.has(it.id))
  expect tab.texts(css("dialog .profile li b")) == had.map(it => Text(it.wording.name))

  details: List<Text> = [
    facts.name,
    facts.country,
    facts.sector.label,
    "{facts.finished_in}",
    facts.summary,
  ]
  for text in details + had.map(it => Text(it.wording.meaning)) {
    expect tab.texts(css("dialog .profile"))[0].contains(text)
  }
}

test "choosing another project stops nothing, but it isn't cited until it's shown" with test_tabs {
  play(() => {
    Citing { ann, tab, fees, pumps, wells, .. } = begin_citing()
    set_circumstances(ann, pumps, [])
    wait(20s)
    is_slow = each(true, false)
    if is_slow { tab.set_network(:late_request(5s), only: "projects/profile") }
    tab.type("Project", "Wells")
    tab.click(css("[role=option]"))
    if is_slow {
      tab.click("Cite it")
      expect tab.is_visible("This form hasn't finished loading. Please try again.")
      tab.set_network(:ok)
      wait(20s)
      expect sides(ann, fees) == ("", "")
    }

    expect_shows_project(tab, ann, wells)
    tab.click("Cite it")
    expect sides(ann, fees) == ("", "Wells")
  })
}

test "a claim that's reworded before the project is chosen still stops one press" with test_tabs {
  play(() => {
    Citing { ann, tab, fees, .. } = begin_citing()
    reword_lesson(ann, fees, "Fees hurt")
    wait(each(20s, 15m))
    tab.type("Project", "Wells")
    tab.click(css("[role=option]"))
    for cited in ["", "Wells"] {
      tab.click("Cite it")
      expect sides(ann, fees).1 == cited
    }
  })
}

test "a second change to the project stops a second press" with test_tabs {
  play(() => {
    Citing { ann, tab, fees, pumps, local, private, .. } = begin_citing()
    for id in [local, private] {
      set_circumstances(ann, pumps, [id])
      wait(each(0s, 20s, 15m))
      tab.click("Cite it")
      expect sides(ann, fees) == ("", "")
    }

    tab.click("Cite it")
    expect sides(ann, fees) == ("", "Pumps")
  })
}

test "the dialog says when its project has been deleted" with test_tabs {
  play(() => {
    Citing { ann, tab, fees, pumps, .. } = begin_citing()
    delete_project(ann, pumps)
    wait(20s)
    expect tab.texts(css("dialog .alert")) == ["That project isn't in the book."]
    tab.click("Cite it")
    expect sides(ann, fees) == ("", "") and tab.value("What did you find?") == "They broke."
  })
}

test "a citation isn't revised against a project that has changed under the dialog" with test_tabs {
  play(() => {
    Citing { ann, tab, fees, pumps, private, .. } = begin_citing()
    tab.click("It supports the lesson")
    tab.click("Cite it")
    tab.click("Revise your citation of Pumps")
    tab.click("It contradicts the lesson")
    tab.type("What did you find?", "They broke later.")
    set_circumstances(ann, pumps, [private])
    wait(each(0s, 20s, 15m))
    tab.click("Save")
    expect sides(ann, fees) == ("Pumps", "")
    expect tab.has_text(css("dialog form"), "has changed")
    expect_shows_project(tab, ann, pumps)

    tab.click("Save")
    expect sides(ann, fees) == ("", "Pumps") and tab.texts(css(".note")) == ["They broke later."]
  })
}

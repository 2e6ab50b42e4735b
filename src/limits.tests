import test_tabs { css }
import server/scenarios { becomes_true }
import ./circumstances
import ./lessons
import ./main { play }
import ./people
import ./helpers/accounts { invited, signed_in }
import ./helpers/actions {
  add_circumstance, add_limit, cite_project, delete_lesson, lift_first_limit, record_project,
  reword_lesson, seen_words, sides, withdraw_citation, write_divided_lesson, write_lesson,
}
import ./helpers/sample_book { SampleBook }
import ./helpers/screens { dividers_shown }

with scenarios

test "only an editor adds or lifts a limit, and only a clean divider can be one" {
  play(() => {
    book = SampleBook()
    (fees, local) = (book.lesson("User fees"), book.circumstance("Locally run"))
    expect add_limit(book.amara, fees, local) fails e and e.kind is :forbidden
    for name in ["Local spare", "Built in", "Private", "Upkeep"] {
      expect add_limit(book.edith, fees, book.circumstance(name)) fails e
        and e.message.contains("isn't a clean divider")
    }

    // Both projects that support this one were locally run, but none contradicts it.
    expect add_limit(book.edith, book.lesson("Training"), local) fails e
      and e.message.contains("isn't a clean divider")

    without_limit = sides(book.amara, fees)
    add_limit(book.edith, fees, local)
    expect sides(book.amara, fees) == without_limit
    expect add_limit(book.edith, fees, local) fails e and e.message.contains("already a limit")
    expect lift_first_limit(book.amara, fees) fails e and e.kind is :forbidden
    expect book.edith.send(Server.circumstances.set_retired(local, true)) fails e
      and e.message.contains("as a limit")
  })
}

test "a limit is in doubt once its evidence is withdrawn, and keeps its lesson from being deleted" {
  play(() => {
    book = SampleBook()
    fees = book.lesson("User fees")
    add_limit(book.edith, fees, book.circumstance("Locally run"))
    found = book.amara.send(Server.lessons.one(fees)).evidence
    for case in found.contrary { withdraw_citation(book.bruno, case.testimonies[0].citation) }
    expect book.amara.send(Server.lessons.one(fees)).limits[0].is_in_doubt

    for case in found.supporting { withdraw_citation(book.amara, case.testimonies[0].citation) }
    expect delete_lesson(book.amara, fees) fails e and e.message.contains("limit")
    lift_first_limit(book.edith, fees)
    delete_lesson(book.amara, fees)
  })
}

test "a claim can't be reworded under someone else's limit, until that's lifted" with test_tabs {
  play(() => {
    ((ann, _), (ed, _)) = (invited("ann", :evaluator), invited("ed", :editor))
    (fees, local) = write_divided_lesson(ann, ed)
    add_limit(ed, fees, local)
    expect reword_lesson(ann, fees, "Fees harm") fails e and e.message.contains("put a limit")

    tab = ann.open_tab("/lessons/{fees}")
    tab.click("Edit")
    expect tab.attribute("The claim", "readonly") is not none
    tab.type("Why it might be true", "They pay for repairs.")
    tab.click("Save")
    expect tab.texts(css(".lede")) == ["They pay for repairs."]

    lift_first_limit(ed, fees)
    reword_lesson(ann, fees, "Fees harm")
    seen = Seen.of(CitedClaim { lesson_id: fees, claim: "Fees help" })
    expect ed.send(Server.limits.add(seen, seen_words(ed, local), :ordinary, "")) fails e
      and e.code == "changed_elsewhere"
  })
}

test "an author can reword a claim under a limit of their own" {
  play(() => {
    (ed, _) = invited("ed", :editor)
    (fees, local) = write_divided_lesson(ed, ed)
    add_limit(ed, fees, local)
    reword_lesson(ed, fees, "User fees help")
    expect ed.send(Server.lessons.one(fees)).limits.size == 1
  })
}

test "an author lifts their own limit, and only another editor lifts someone else's"
    with test_tabs {
  play(() => {
    ((ann, ann_id), (ed, _)) = (invited("ann", :editor), invited("ed", :editor))
    (local, rural) = (add_circumstance(ed, "Locally run"), add_circumstance(ed, "Rural"))
    fees = write_lesson(ann, "Fees help")
    _ = cite_project(ann, fees, record_project(ann, "Wells", [local, rural]), :supports)
    against = cite_project(ann, fees, record_project(ann, "Pumps"), :contradicts)
    add_limit(ed, fees, local)
    add_limit(ann, fees, rural)

    (is_admin, is_in_doubt) = (each(false, true), each(false, true))
    if is_admin {
      signed_in("admin").send(Server.people.set_role(ann_id, :admin))
    }

    if is_in_doubt { withdraw_citation(ann, against) }
    other =
      (if each(true, false) { ed } else { invited("flo", :editor).0 }).open_tab("/lessons/{fees}")
    expect other.is_visible("Lift the limit Rural")

    tab = ann.open_tab("/lessons/{fees}")
    tab.click("Lift the limit Rural")
    tab.click("Lift it")
    expect tab.texts(css(".limit h3")) == ["Locally run"] and tab.count(css(".limit button")) == 0
    expect tab.is_visible("Limit in doubt") == is_in_doubt
    expect lift_first_limit(ann, fees) fails e and e.kind is :forbidden

    other.click("Lift the limit Locally run")
    other.click("Lift it")
    expect ann.send(Server.lessons.one(fees)).limits.is_empty()
  })
}

test "an editor adds a limit, sees new evidence put it in doubt, and lifts it" with test_tabs {
  play(() => {
    book = SampleBook()
    fees = book.lesson("User fees")
    (tab, authors) =
      (book.edith.open_tab("/lessons/{fees}"), book.amara.open_tab("/lessons/{fees}"))
    expect authors.count(css(".sign button")) == 0
    tab.click("Make Locally run a limit")
    tab.type("Why would it matter? (optional)", "The money stays near the pump.")
    tab.click("Add the limit")
    expect tab.texts(css(".limit h3")) == ["Locally run"] and dividers_shown(tab).is_empty()
    expect tab.is_visible("The money stays near the pump.") and tab.is_visible("Added by Edith")
    expect not tab.is_visible("Limit in doubt")

    book.contradict(fees, "Turkana")
    expect becomes_true(
      15s,
      () => tab.is_visible("Limit in doubt") and authors.is_visible("Limit in doubt"),
    )
    expect tab.is_visible("Turkana Mini-grids had it, yet contradicts the lesson.")
    expect authors.count(css(".sign button")) == 0
    _ = cite_project(book.amara, fees, book.project("Sylhet"), :supports)
    tab.reload()
    expect tab.texts(css(".limit p")) == [
      "Limit in doubt",
      "Sylhet Feeder Roads lacked it, yet supports the lesson.",
      "Turkana Mini-grids had it, yet contradicts the lesson.",
      "The money stays near the pump.",
    ]
    tab.click("Lift the limit Locally run")
    tab.click("Lift it")
    expect tab.count(css(".limit")) == 0
  })
}

// Scenes run the real main on a simulated network, disk and clock.
import calls { Edit, ExportCall, Seen }
import tasks
import test_tabs { css }
import server/scenarios { TestClient, anonymous, becomes_true, kill, start, wait }
import ./answers
import ./book
import ./circumstances
import ./citations { CitedClaim }
import ./lessons
import ./limits
import ./people
import ./planning
import ./plans
import ./projects
import ./rows { Finding, Statement }
import ./ticking
import ./helpers/accounts { invited, signed_in }
import ./helpers/actions {
  add_limit, answers_on, facts_of, look_at, look_at_risk, new_answer, record_project, seen_list,
  seen_words, sides, write_divided_lesson, write_lesson,
}
import ./helpers/sample_book { SampleBook }
import ./helpers/trial_book { TrialBook }

with scenarios

// Starts the server and runs a scene. It's here and not in helpers/, since `main` is private.
pub fn play(scene: fn()) {
  settings: [Str] = [
    "ADMIN_EMAIL=admin@example.com",
    "ADMIN_PASSWORD=a-password",
    "SMTP={scenarios.mail_relay_address("smtp")}",
    "MAIL_FROM=app@example.com",
    "SITE_URL=https://app.example",
  ]

  scenarios.run(main, settings: settings, scene)
}

// ## What happens between people, and when things fail

fn contradiction(reader: TestClient, lesson_id: Str, project_id: Str) -> ExportCall<Text> {
  seen = Seen.of(CitedClaim { lesson_id, claim: "Fees help" })
  finding = Finding { stance: :contradicts, note: "They didn't." }
  Server.citations.cite(seen, look_at(reader, project_id), finding, project_id)
}

test "if an author deletes a lesson or a project just as it's cited, only one of them succeeds" {
  play(() => {
    ((ann, _), (bo, _)) = (invited("ann", :evaluator), invited("bo", :evaluator))
    (fees, pumps) = (write_lesson(ann, "Fees help"), record_project(ann, "Pumps"))
    deleting = if each(true, false) {
      Server.lessons.delete(Seen.of(ann.send(Server.lessons.one(fees)).lesson))
    } else {
      Server.projects.delete(Seen.of(ann.send(Server.projects.one(pumps)).project))
    }

    citing = contradiction(bo, fees, pumps)
    statuses = simulate(only: [], () => tasks.map_index(2, i => {
      if i == 0 { ann.post_call(deleting).status() } else { bo.post_call(citing).status() }
    }))

    expect statuses.count(status => status == 200) == 1
    if statuses[1] == 200 { expect sides(ann, fees) == ("", "Pumps") }
  })
}

test "if an author corrects a project just as it's cited against them, only one of them succeeds" {
  play(() => {
    ((ann, _), (bo, _)) = (invited("ann", :evaluator), invited("bo", :evaluator))
    (fees, pumps) = (write_lesson(ann, "Fees help"), record_project(ann, "Pumps"))
    change = Edit.of(facts_of("Pumps", []), facts_of("Taps", []))
    (correcting, citing) =
      (Server.projects.correct(seen_list(ann), pumps, change), contradiction(bo, fees, pumps))
    replies = simulate(only: [], () => tasks.map_index(2, i => {
      if i == 0 { ann.post_call(correcting) } else { bo.post_call(citing) }
    }))

    if replies[0].status() == 200 {
      expect replies[1].contains("changed_elsewhere") and sides(ann, fees) == ("", "")
    } else {
      expect replies.map(it => it.status()) == [403, 200] and sides(ann, fees) == ("", "Pumps")
    }
  })
}

test "a limit that races a rewording and a retirement either stops both or is refused" {
  play(() => {
    ((ann, _), (ed, _), admin) =
      (invited("ann", :evaluator), invited("ed", :editor), signed_in("admin"))
    (fees, local) = write_divided_lesson(ann, ed)
    seen = ann.send(Server.lessons.one(fees)).lesson.statement
    limiting = Server.limits.add(
      Seen.of(CitedClaim { lesson_id: fees, claim: seen.claim }),
      seen_words(ed, local),
      :ordinary,
      "",
    )
    rewording = Server.lessons.revise(fees, Edit.of(seen, Statement { ..seen, claim: "Fees harm" }))
    statuses = simulate(only: [], () => tasks.map_index(3, i => match i {
      0 => ed.post_call(limiting).status()
      1 => ann.post_call(rewording).status()
      else => admin.post_call(Server.circumstances.set_retired(local, true)).status()
    }))

    page = ann.send(Server.lessons.one(fees))
    outcome = (page.limits.size, page.lesson.statement.claim, page.comparisons.size)
    if statuses[0] == 200 {
      expect statuses[1..] == [400, 400] and outcome == (1, "Fees help", 1)
    } else {
      // The editor is told that the claim has changed, or else that the divider has gone.
      expect statuses[0] is 409 | 400
      expect statuses[1..] == [200, 200] and outcome == (0, "Fees harm", 0)
    }
  })
}

test "of three evaluators who record the same project at once, one succeeds" {
  play(() => {
    evaluators = ["ann", "bo", "cy"].map(name => invited(name, :evaluator).0)
    recording = Server.projects.record(seen_list(evaluators[0]), facts_of("Pumps", []))
    replies = simulate(only: [], () => tasks.map_index(3, i => evaluators[i].post_call(recording)))
    expect replies.count(reply => reply.status() == 200) == 1
    expect replies.count(reply => reply.contains("already in the book")) == 2
  })
}

test "of two answers that race a new citation, at most one is saved, and it isn't current" {
  play(() => {
    book = TrialBook()
    (plan, fees, taps) = (book.save_plan(book.pat), book.id("Fees"), book.id("Taps"))
    seen = look_at_risk(book.pat, plan, fees)
    citing = Server.citations.cite(
      Seen.of(CitedClaim { lesson_id: fees, claim: "Fees" }),
      look_at(book.ed, taps),
      Finding { stance: :contradicts, note: "So I found." },
      taps,
    )
    replies = simulate(only: [], () => tasks.map_index(3, i => match i {
      2 => book.ed.post_call(citing)
      else => book.pat.post_call(Server.answers.save(seen, plan, fees, new_answer("{i}")))
    }))

    accepted = [0, 1].filter(i => replies[i].status() == 200)
    expect replies[2].status() == 200 and accepted.size <= 1
    expect replies.count(it => it.status() == 400 and it.contains("changed_elsewhere"))
      == 2 - accepted.size
    saved = answers_on(book.pat, plan)
    expect saved.map(it => Text(it.text)) == accepted.map(i => "{i}")
    expect saved.all(it => it.standing is :needs_another_look)
  })
}

test "an answer is saved once, even if the server crashes or its disk fails" {
  play(() => {
    book = TrialBook()
    (plan, fees) = (book.save_plan(book.pat), book.id("Fees"))
    saving = Server.answers.save(look_at_risk(book.pat, plan, fees), plan, fees, new_answer("Yes."))
    same_call = book.pat.with_header("idempotency-key", "first-answer")
    _ = simulate(() => same_call.post_call(saving))
    _ = same_call.send(saving)
    expect answers_on(book.pat, plan).map(it => it.standing) == [:current]
  })
}

test "a citation is saved once, with its history, even if the server crashes or its disk fails" {
  play(() => {
    (ann, _) = invited("ann", :evaluator)
    fees = write_lesson(ann, "Fees help")
    citing = contradiction(ann, fees, record_project(ann, "Pumps"))
    same_call = ann.with_header("idempotency-key", "first-citation")
    _ = simulate(() => same_call.post_call(citing))
    _ = same_call.send(citing)
    page = ann.send(Server.lessons.one(fees))
    expect page.evidence.contrary[0].testimonies.size == 1 and page.history.size == 2
  })
}

test "of editors who tick the same projects at once, none undoes another or counts their work" {
  play(() => {
    (book, admin) = (TrialBook.with_metered(), signed_in("admin"))
    saves = [
      book.saving("Metered", ["Wells", "Springs"]),
      book.saving("Metered", ["Wells", "Taps"]),
      book.saving("Staged", ["Wells"], unticked: ["Springs"]),
    ]
    counts = simulate(only: [], () => tasks.map_index(3, i => {
      if i == 0 { admin.send(saves[i]) } else { book.ed.send(saves[i]) }
    }))

    expect counts[0] + counts[1] == 3 and counts[2] == 2
    expect book.projects_with("Metered") == ["Springs", "Taps", "Wells"]
    expect book.projects_with("Staged") == ["Bridges", "Roads", "Wells"]
    expect count_corrections(book, "Fees") == 5
  })
}

test "many ticks are saved together and once, even if the server crashes or its disk fails" {
  play(() => {
    book = TrialBook.with_metered()
    call = book.saving("Metered", ["Wells", "Springs"])
    same_call = book.ed.with_header("idempotency-key", "first-ticks")
    _ = simulate(() => same_call.post_call(call))
    expect same_call.send(call) == 2
    expect book.projects_with("Metered") == ["Springs", "Wells"]
    expect count_corrections(book, "Fees") == 2
  })
}

fn count_corrections(book: TrialBook, lesson: Str) -> Int {
  book.pat.send(Server.lessons.one(book.id(lesson))).history
    .count(it => it.deed is :corrected(_, _, _))
}

test "the book is the same after a restart" {
  play(() => {
    sample = SampleBook()
    fees = sample.lesson("User fees")
    add_limit(sample.edith, fees, sample.circumstance("Locally run"))
    before = sample.amara.send(Server.lessons.one(fees))
    kill()
    start([])
    expect sample.amara.send(Server.lessons.one(fees)) == before
  })
}

test "a visitor who calls the server directly gets nothing" {
  play(() => {
    (sample, visitor) = (SampleBook(), anonymous())
    replies = [
      visitor.post_call(Server.book.contents()),
      visitor.post_call(Server.lessons.one(sample.lesson("User fees"))),
      visitor.post_call(Server.circumstances.usage()),
      visitor.post_call(Server.plans.mine()),
      visitor.post_call(Server.answers.on_plan(none)),
      visitor.post_call(Server.answers.sheet("1")),
      visitor.post_call(Server.projects.list()),
      visitor.post_call(Server.projects.one(sample.project("Kivu"))),
      visitor.post_call(Server.projects.profile(sample.project("Kivu"))),
      visitor.post_call(Server.ticking.checklist(sample.circumstance("Rural"))),
      visitor.post_call(Server.planning.briefing([sample.circumstance("Rural")], :most, none)),
      visitor.post_call(
        contradiction(sample.bruno, sample.lesson("User fees"), sample.project("Kivu"))
      ),
    ]
    expect replies.all(reply => reply.status() == 401)
  })
}

test "a lesson is written once, whatever the network does" with test_tabs {
  play(() => {
    (ann, _) = invited("ann", :evaluator)
    tab = ann.open_tab("/")
    tab.click("Write a lesson")
    tab.type("The claim", "Fees help")
    tab.type("Sector", "water")
    tab.set_network(each(:lost_request(1), :lost_reply(1), :repeat(5s)))
    tab.click("Add it to the book")
    wait(45s)
    expect ann.send(Server.book.contents()).size == 1 and tab.texts(css("h1")) == ["Fees help"]
  })
}

test "two people correct one project, and neither undoes the other's work" with test_tabs {
  play(() => {
    ((ann, _), (ed, _)) = (invited("ann", :evaluator), invited("ed", :editor))
    address = "/projects/{record_project(ann, "Pumps")}/edit"
    (anns, eds) = (ann.open_tab(address), ed.open_tab(address))
    anns.type("Country", "Zambia")
    eds.type("Year it finished", "2015")
    anns.click("Save")

    // The first press only shows Ed what has changed.
    for _ in 0..2 { eds.click("Save") }
    expect eds.is_visible("Water · Zambia · finished in 2015 · recorded by ann")
  })
}

test "an author whose form is open can't save it once the project is cited against them"
    with test_tabs {
  play(() => {
    ((ann, _), (bo, _)) = (invited("ann", :evaluator), invited("bo", :evaluator))
    (fees, pumps) = (write_lesson(ann, "Fees help"), record_project(ann, "Pumps"))
    tab = ann.open_tab("/projects/{pumps}/edit")
    tab.type("Name", "Pumps that don't count")
    tab.set_network(:late_request(5s))
    tab.click("Save")
    _ = bo.send(contradiction(bo, fees, pumps))
    expect becomes_true(20s, () => tab.has_text(css("body"), "against a lesson of yours"))
    wait(1m)
    expect sides(bo, fees) == ("", "Pumps")
  })
}

test "an evaluator who is made a planner loses their buttons, and the calls behind them"
    with test_tabs {
  play(() => {
    (ann, ann_id) = invited("ann", :evaluator)
    (fees, pumps) = (write_lesson(ann, "Fees help"), record_project(ann, "Pumps"))
    tab = ann.open_tab("/lessons/{fees}")
    signed_in("admin").send(Server.people.set_role(ann_id, :planner))
    expect ann.send(contradiction(ann, fees, pumps)) fails e
      and e.message.contains("Only an evaluator")
    expect becomes_true(
      1m,
      () => not tab.is_visible("Cite a project") and not tab.is_visible("Edit"),
    )
  })
}

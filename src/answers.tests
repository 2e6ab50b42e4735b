import test_tabs { css }
import server/scenarios { kill, start, wait }
import ../share/wordings { Wording }
import ./main { play }
import ./rows { Facts }
import ./helpers/accounts { signed_in }
import ./helpers/actions {
  add_limit, answer_risk, answers_on, cite_project, correct_project, delete_lesson,
  lift_first_limit, look_at_risk, new_answer, reword_circumstance, reword_lesson,
}
import ./helpers/screens { answers_shown }
import ./helpers/trial_book { TrialBook, answer_field, contract }

with scenarios

test "an answer is to a present risk of one plan, and isn't blank" {
  play(() => {
    book = TrialBook()
    (pat, fees) = (book.pat, book.id("Fees"))
    (plan, other) = (book.save_plan(pat), book.save_plan(pat, name: "A copy"))
    expect answer_risk(pat, plan, book.id("Training"), "Yes.") fails e
      and e.message.contains("isn't a risk")
    blank = Server.answers.save(look_at_risk(pat, plan, fees), plan, fees, Edit.of(none, none))
    expect pat.send(blank) fails e and e.message == "An answer can't be blank."
    seen = look_at_risk(pat, plan, book.id("Stages"))
    expect pat.send(Server.answers.save(seen, plan, fees, new_answer("Yes."))) fails e
      and e.code == "changed_elsewhere"

    answer_risk(pat, plan, fees, "Yes.")
    expect answer_risk(pat, plan, fees, "No.") fails e and e.code == "changed_elsewhere"
    expect pat.send(Server.answers.remove(Seen.of("No."), plan, fees)) fails e
      and e.code == "changed_elsewhere"
    expect answers_on(pat, other).is_empty()
    expect pat.send(Server.plans.mine()).map(it => (it.answered_count, it.risk_count))
      == [(0, 2), (1, 2)]
    answer_risk(pat, other, fees, "No.")
    pat.send(Server.plans.delete(other))
    expect answers_on(pat, plan)
      == [Answer { lesson_id: fees, claim: "Fees", text: "Yes.", standing: :current }]
  })
}

test "an answer that shows nothing is blank, and one of two lines isn't" {
  play(() => {
    book = TrialBook()
    (plan, fees) = (book.save_plan(book.pat), book.id("Fees"))
    for text in ["\u{0}", "\u{2800}", " \u{202e}\n\u{2066}\u{2800}\u{7f}"] {
      expect answer_risk(book.pat, plan, fees, text) fails e
        and e.message == "An answer can't be blank."
    }

    answer_risk(book.pat, plan, fees, "One line.\nAnother.")
    expect answers_on(book.pat, plan).map(it => Text(it.text)) == ["One line.\nAnother."]
  })
}

test "not even an admin can read, change or remove an answer, and it outlives its lesson" {
  play(() => {
    (book, admin) = (TrialBook(), signed_in("admin"))
    (plan, fees) = (book.save_plan(book.pat), book.id("Fees"))
    answer_risk(book.pat, plan, fees, "Yes.")
    seen = look_at_risk(book.pat, plan, fees)
    expect admin.send(Server.answers.on_plan(plan)) is none
    expect look_at_risk(admin, plan, fees) fails e and e.kind is :not_found
    expect admin.send(
      Server.answers.save(seen, plan, fees, Edit.of(some("Yes."), some("No.")))
    ) fails e and e.kind is :not_found
    expect admin.send(Server.answers.remove(Seen.of("Yes."), plan, fees)) fails e
      and e.kind is :not_found

    for name in ["Wells", "Springs"] { book.withdraw(book.ann, "Fees", name) }
    for name in ["Pumps", "Taps"] { book.withdraw(book.bo, "Fees", name) }
    delete_lesson(book.ann, fees)
    expect answers_on(book.pat, plan)
      == [Answer { lesson_id: fees, claim: "Fees", text: "Yes.", standing: :no_longer_a_risk }]
  })
}

// ## Through the page

test "an answer needs another look when a contrary citation changes, until it's saved again"
    with test_tabs {
  play(() => {
    book = TrialBook()
    tab = book.answered_plan()
    book.revise(book.ann, "Fees", "Wells", "They still work.")
    expect answers_shown(tab) == ["1 of 2 risks answered", contract, "Not answered"]
    book.revise(book.bo, "Fees", "Taps", "A third were dry.")
    expect answers_shown(tab)
      == ["0 of 2 risks answered", "Needs another look", contract, "Not answered"]

    tab.click("Edit your answer to Fees")
    book.revise(book.bo, "Fees", "Taps", "Half were dry.")
    wait(each(0s, 20s))
    tab.click("Save the answer")
    expect tab.has_text(css("dialog"), "Half were dry.")
    expect answers_shown(tab)
      == ["0 of 2 risks answered", "Needs another look", contract, "Not answered"]
    tab.click("Save the answer")
    expect tab.count(css("dialog")) == 0
    expect answers_shown(tab) == ["1 of 2 risks answered", contract, "Not answered"]
  })
}

test "an answer is kept while its lesson isn't a risk, and comes back with it" with test_tabs {
  play(() => {
    book = TrialBook()
    tab = book.answered_plan()
    book.withdraw(book.bo, "Fees", "Taps")
    expect answers_shown(tab) == ["0 of 1 risk answered", "Not answered"]
      and tab.is_visible("No longer a risk")
    expect tab.texts(css(".former h3, .former .note, .former button"))
      == ["Fees", contract, "Remove"]

    book.contradict("Fees", "Taps", "A new note.")
    expect answers_shown(tab)
      == ["0 of 2 risks answered", "Needs another look", contract, "Not answered"]
    expect not tab.is_visible("No longer a risk")
    tab.click("Edit your answer to Fees")
    tab.click("Save the answer")
    expect answers_shown(tab) == ["1 of 2 risks answered", contract, "Not answered"]

    book.limit("Fees", "Private operator", :exclusion)
    expect answers_shown(tab) == ["1 of 2 risks answered", contract, "Not answered"]
    kill()
    start([])
    tab.reload()
    expect answers_shown(tab) == ["1 of 2 risks answered", contract, "Not answered"]
  })
}

test "answers are only shown to their owner, with the plan's own ticks and sector" with test_tabs {
  play(() => {
    book = TrialBook()
    tab = book.answered_plan()
    tab.click("All of them")
    expect answers_shown(tab) == ["1 of 2 risks answered", contract, "Not answered"]
    admins = signed_in("admin").open_tab(tab.address())
    expect admins.count(css(".risk")) == 2 and admins.count(css(".answer, .plan-bar")) == 0

    if each(true, false) { book.withdraw(book.bo, "Fees", "Taps") }
    wait(20s)
    tab.click("Rural")
    expect tab.count(css(".answer")) == 0
    tab.click("Rural")
    expect tab.is_visible(contract)
    tab.type("Sector", "water")
    expect tab.count(css(".answer")) == 0
    tab.click("Open it again")
    expect tab.is_visible(contract) and tab.value("Sector") == ""
    tab.click("Remove your answer to Fees")
    tab.click("Remove it")
    expect not tab.is_visible(contract) and not tab.is_visible("No longer a risk")
  })
}

test "an answer has up to 1,000 characters, and can't be made blank" with test_tabs {
  play(() => {
    tab = TrialBook().answered_plan()
    tab.click("Edit your answer to Fees")
    refused: [Text] = ["", " \n", "é".repeat(1_001)]
    for text in refused {
      tab.type(answer_field, text)
      tab.click("Save the answer")
      expect tab.count(css(".field-error, .form-error")) == 1 and answers_shown(tab)[1] == contract
    }

    tab.type(answer_field, "é".repeat(1_000))
    tab.click("Save the answer")
    expect answers_shown(tab)[1] == "é".repeat(1_000)
  })
}

// `shows` is what the dialog has after a change that alters the risk, and is "" after any other.
table Change   | shows: Str {
  reword_claim | "Tolls pay"
  add_reason   | "lacks Staged"
  redefine     | "Only in part."
  revise_note  | "Half were dry."
  cite_again   | "So I found."
  cite_another | "Pumps"
  swap_project | "Port"
  recite       | ""
  support      | ""
  correct      | ""
  refile       | ""
}

// Only Ann has cited this lesson or limited it, so she can still reword it.
fn write_tolls(edit book: TrialBook) {
  book.add("Coastal")
  book.correct("Roads", ["Staged", "Coastal"])
  book.write("Tolls", :water, ["Roads"], [])
  _ = cite_project(book.ann, book.id("Tolls"), book.id("Taps"), :contradicts)
  add_limit(book.ann, book.id("Tolls"), book.id("Coastal"))
}

fn change_tolls(book: TrialBook, change: Change) {
  tolls = book.id("Tolls")
  match change {
    :reword_claim => reword_lesson(book.ann, tolls, "Tolls pay")
    :add_reason => book.limit("Tolls", "Staged", :ordinary)
    :redefine => {
      lift_first_limit(book.ed, tolls)
      book.correct("Roads", [])
      reword_circumstance(book.ed, book.id("Coastal"), it => Wording {
        ..it,
        meaning: "Only in part.",
      })

      book.correct("Roads", ["Coastal"])
      book.limit("Tolls", "Coastal", :ordinary)
    }
    :revise_note => book.revise(book.ann, "Tolls", "Taps", "Half were dry.")
    :cite_again => book.contradict("Tolls", "Taps", "So I found.")
    :cite_another => book.contradict("Tolls", "Pumps", "Here too.")
    :swap_project | :recite => {
      book.withdraw(book.ann, "Tolls", "Taps")
      project = book.id(if change is :recite { "Taps" } else { "Port" })
      _ = cite_project(book.ann, tolls, project, :contradicts)
    }
    :support => {
      _ = cite_project(book.bo, tolls, book.id("Pumps"), :supports)
    }
    :correct => correct_project(book.ed, book.id("Taps"), it => Facts { ..it, country: "Peru" })
    :refile => book.refile("Tolls", :health)
  }
}

test "just a change to the claim, the reasons or the contrary citations calls for another look" {
  set_time_limit(5m)
  play(() => {
    var book = TrialBook()
    write_tolls(edit book)
    plan = book.save_plan(book.pat)
    answer_risk(book.pat, plan, book.id("Tolls"), contract)
    change = each(Change.all)
    change_tolls(book, change)
    standing: Standing = if change.shows == "" { :current } else { :needs_another_look }
    expect answers_on(book.pat, plan)
      == [Answer { lesson_id: book.id("Tolls"), claim: "Tolls", text: contract, standing }]
  })
}

test "if a risk changes while it's being answered, one press is stopped and the words are kept"
    with test_tabs {
  set_time_limit(5m)
  play(() => {
    var book = TrialBook()
    write_tolls(edit book)
    (plan, tab) = (book.save_plan(book.pat), book.pat.open_tab("/plan"))
    tab.click("Northern wells")
    tab.click("Answer Tolls")
    tab.type(answer_field, contract)
    change = each(Change.all.filter(it => it.shows != ""))
    change_tolls(book, change)
    wait(each(0s, 20s, 11m))
    tab.click("Save the answer")
    expect answers_on(book.pat, plan).is_empty() and tab.value(answer_field) == contract
    expect tab.has_text(css(".form-error"), "changed") and tab.has_text(css("dialog"), change.shows)
    tab.click("Save the answer")
    expect answers_on(book.pat, plan).map(it => it.standing) == [:current]
  })
}

test "the words are kept if the lesson stops being a risk while it's being answered"
    with test_tabs {
  play(() => {
    book = TrialBook()
    tab = book.answered_plan()
    tab.click("Answer Stages")
    tab.type(answer_field, "It's one small site.")
    book.withdraw(book.bo, "Stages", "Port")
    wait(each(0s, 20s))
    for _ in 0..2 { tab.click("Save the answer") }
    expect tab.has_text(css(".form-error"), "isn't a risk")
      and tab.value(answer_field) == "It's one small site."
    expect answers_shown(tab) == ["1 of 1 risk answered", contract]
      and not tab.is_visible("No longer a risk")
  })
}

test "if a tick is reworded while a risk is being answered, the dialog follows the plan"
    with test_tabs {
  play(() => {
    book = TrialBook()
    tab = book.answered_plan()
    tab.click("Answer Stages")
    tab.type(answer_field, "It's one small site.")
    book.correct("Wells", ["Rural"])
    reword_circumstance(book.ed, book.id("Locally run"), it => Wording { ..it, name: "Tolled" })
    for name in ["Roads", "Bridges"] { book.correct(name, ["Staged", "Locally run"]) }
    wait(each(0s, 20s))
    tab.click("Save the answer")
    expect tab.has_text(css("dialog"), "lacks Tolled") and tab.is_visible("1 of 2 risks answered")
    tab.click("Save the answer")
    tab.click("Open it again")
    expect answers_shown(tab) == ["2 of 2 risks answered", contract, "It's one small site."]
  })
}

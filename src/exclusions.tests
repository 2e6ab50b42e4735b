// An exclusion is a limit that's made from a warning sign.
import test_tabs { css }
import server/scenarios
import ./circumstances
import ./main { play }
import ./helpers/actions { add_limit, lift_first_limit }
import ./helpers/screens { history_shown, risks_shown }
import ./helpers/trial_book { TrialBook }

with scenarios, test_tabs

test "an editor makes a warning sign an exclusion, and a plan that ticks it is outside" {
  play(() => {
    book = TrialBook()
    tab = book.ed.open_tab("/lessons/{book.id("Training")}?show=history")
    tab.click("Make Private operator an exclusion")
    expect tab.has_text(css("dialog"), "Planners who tick it will be told")
    tab.click("Add the limit")
    expect tab.texts(css(".sign h3")) == ["Not where: Private operator", "Rural", "Locally run"]
    expect history_shown(tab)[0] == "Ed added the limit “Not where: Private operator”."
    tab.visit("/")
    expect tab.texts(css(".badge.primary")) == ["Not where: Private operator"]

    pats = book.plan()
    expect pats.texts(css(".alert")) == ["Your plan is outside this lesson's limits."]
    expect risks_shown(pats) == [
      "Fees: has Private operator",
      "Stages: lacks Staged",
      "Training: has Private operator, Limit · Not where: Private operator",
    ]
    for name in ["Locally run", "Private operator"] { pats.click(name) }
    expect pats.texts(css(".alert"))
      == ["Your plan is within this lesson's limits: Not where: Private operator."]
  })
}

test "a lesson with a warning sign and no clean divider waits for an editor" {
  play(() => {
    book = TrialBook()
    tab = book.ed.open_tab("/?shelf=waiting&search=Fees")
    expect tab.texts(css("article .badge"))
      == ["Warning sign: Private operator", "No clean divider"]
    book.limit("Fees", "Private operator", :exclusion)
    tab.reload()
    expect tab.is_visible("No lesson matches.")
  })
}

test "only a warning sign can be an exclusion, and the other rules on limits apply to it" {
  play(() => {
    book = TrialBook()
    (training, private) = (book.id("Training"), book.id("Private operator"))
    for (lesson, name) in [("Fees", "Rural"), ("Fees", "Staged"), ("Stages", "Staged")] {
      expect book.limit(lesson, name, :exclusion) fails e
        and e.message.contains("isn't a warning sign")
    }

    expect add_limit(book.bo, training, private, kind: :exclusion) fails e and e.kind is :forbidden
    expect book.bo.open_tab("/lessons/{training}").count(css(".sign button")) == 0
    book.limit("Training", "Private operator", :exclusion)
    expect lift_first_limit(book.ann, training) fails e and e.kind is :forbidden
    expect book.ed.send(Server.circumstances.set_retired(private, true)) fails e
      and e.message.contains("as a limit")
  })
}

test "an exclusion that has become a clean divider is in doubt, and has to be lifted first" {
  play(() => {
    book = TrialBook()
    book.limit("Training", "Private operator", :exclusion)
    book.correct("Wells", ["Rural", "Locally run", "Private operator"])
    book.correct("Taps", [])
    tab = book.ed.open_tab("/lessons/{book.id("Training")}?show=history")
    expect tab.texts(css(".divider h3")).has("Private operator")
    expect tab.texts(css(".limit p")) == [
      "Limit in doubt",
      "Wells had it, yet supports the lesson.",
      "Taps lacked it, yet contradicts the lesson.",
    ]
    expect book.ed.open_tab("/?search=Training").texts(css("article .badge")) == [
      "Limit in doubt: Not where: Private operator",
      "Clean divider: Rural",
      "Clean divider: Locally run",
      "Clean divider: Private operator",
    ]
    expect not tab.is_visible("Make Private operator a limit")
    expect book.limit("Training", "Private operator", :ordinary) fails e
      and e.message.contains("already a limit")

    pats = book.plan()
    expect pats.texts(css(".risk h3")) == ["Stages", "Training"]
    expect pats.is_visible(
      "The evidence has changed, and puts in doubt: Not where: Private operator."
    )

    tab.click("Lift the limit Not where: Private operator")
    tab.click("Lift it")
    tab.click("Make Private operator a limit")
    tab.click("Add the limit")
    expect tab.texts(css(".limit h3")) == ["Private operator"]
    expect history_shown(tab)[..2] == [
      "Ed added the limit “Private operator”.",
      "Ed lifted the limit “Not where: Private operator”.",
    ]
  })
}

test "a plan is within a limit and an exclusion together, and that lesson leads the others" {
  play(() => {
    book = TrialBook()
    book.limit("Training", "Rural", :ordinary)
    book.limit("Training", "Private operator", :exclusion)
    tab = book.pat.open_tab("/plan")
    tab.click("Rural")
    expect risks_shown(tab) == ["Stages: lacks Staged"]
    expect tab.texts(css(".advice h3, .advice .alert")) == [
      "Training",
      "Your plan is within this lesson's limits: Rural, Not where: Private operator.",
      "Fees",
    ]
  })
}

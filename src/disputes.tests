// A project that's cited both for and against a lesson counts on both sides, and is marked.
import test_tabs { css }
import server/scenarios { becomes_true }
import ./main { play }
import ./rows { Stance }
import ./helpers/accounts { invited }
import ./helpers/actions { add_circumstance, cite_project, record_project, write_lesson }
import ./helpers/sample_book { SampleBook }
import ./helpers/screens { dividers_shown }
import ./helpers/trial_book { TrialBook }

with scenarios, test_tabs

test "a project is marked as disputed on both sides, wherever it's shown on both" {
  play(() => {
    ((ann, _), (ed, _)) = (invited("ann", :evaluator), invited("ed", :editor))
    (fees, local) = (write_lesson(ann, "Fees help"), add_circumstance(ed, "Locally run"))
    pumps = record_project(ann, "Pumps", [local])
    (anns, eds) = (each(Stance.all), each(Stance.all))
    _ = cite_project(ann, fees, record_project(ann, "Wells", [local]), :supports)
    _ = cite_project(ann, fees, pumps, anns)
    _ = cite_project(ed, fees, pumps, eds)
    screens: [Text] = ["/lessons/{fees}", "/plan?ticks={local}"]
    for address in screens {
      marks = ed.open_tab(address).count(css(".badge", text: "Disputed: cited on both sides"))
      expect marks == if anns == eds { 0 } else { 2 }
    }
  })
}

test "a risk marks a contrary project as disputed, even if it doesn't match" {
  play(() => {
    book = TrialBook()
    book.limit("Stages", "Staged", :ordinary)
    _ = cite_project(book.ann, book.id("Stages"), book.id("Port"), :supports)
    expect book.plan().texts(css(".unlike .warning")) == ["Disputed: cited on both sides"]
  })
}

test "a project that's cited both ways leaves no clean divider" {
  play(() => {
    book = SampleBook()
    fees = book.lesson("User fees")
    tab = book.amara.open_tab("/lessons/{fees}")
    book.contradict(fees, "Kaski")
    expect becomes_true(15s, () => dividers_shown(tab).is_empty())
    expect tab.has_text(css("main"), "No single circumstance is a clean divider")
  })
}

// Wherever a screen draws a conclusion, it gives the cautions that go with it, and no others.
import test_tabs { css }
import server/scenarios { wait }
import ./circumstances
import ./main { play }
import ./rows { Stance, Wording }
import ./helpers/accounts { invited }
import ./helpers/actions { add_circumstance, add_limit, cite_project, correct_project, record_project, reword_circumstance, set_circumstances, write_divided_lesson, write_lesson }
import ./helpers/trial_book { TrialBook }

with scenarios, test_tabs

test "a divider, a limit or a warning sign says when a project only seems to lack it" {
  play(() => {
    (ed, _) = invited("ed", :editor)
    (fees, older) = (write_lesson(ed, "Fees help"), record_project(ed, "Pumps"))
    wait(1m)
    local = add_circumstance(ed, "Locally run")
    newer = record_project(ed, "Wells", [local])
    (is_divider, is_limit) = (each(true, false), each(true, false))
    _ = cite_project(ed, fees, if is_divider { newer } else { older }, :supports)
    _ = cite_project(ed, fees, if is_divider { older } else { newer }, :contradicts)
    if is_limit {
      add_limit(ed, fees, local, kind: if is_divider { :ordinary } else { :exclusion })
    }

    screens: [Text] = ["/lessons/{fees}", "/", "/plan?ticks={local}"]
    expect screens.map(it => ed.open_tab(it).count(css(".unchecked")) == 1)
      == [true, true, is_limit]
    side = if is_divider { "contrary" } else { "supporting" }
    for address in [screens[0], screens[2]] {
      expect ed.open_tab(address).texts(css(".unchecked")).all(it => it.starts_with("Some {side}"))
    }

    set_circumstances(ed, older, [])
    expect screens.all(it => ed.open_tab(it).count(css(".unchecked")) == 0)
  })
}

test "a risk says when a project wasn't checked for a reason, even one that isn't a limit" {
  play(() => {
    var book = TrialBook()
    wait(1m)
    book.add("Coastal")
    for name in ["Pumps", "Taps", "Roads", "Bridges"] { book.correct(name, ["Coastal"]) }
    tab = book.plan()
    expect tab.texts(css(".unchecked"))
      == ["Some contrary projects haven't been checked for: Coastal."]
    tab.click("Coastal")
    expect tab.texts(css(".unchecked"))
      == ["Some supporting projects haven't been checked for: Coastal."]
  })
}

test "a new heading or an unchanged save neither adds nor clears a caution, but a new meaning adds one" {
  play(() => {
    var book = TrialBook()
    wait(1m)
    book.add("Coastal")
    coastal = book.id("Coastal")
    wait(1m)
    (has_checked_taps, is_redefined) = (each(false, true), each(false, true))
    correct_project(book.bo, book.id("Pumps"), it => copy it)
    if has_checked_taps { correct_project(book.bo, book.id("Taps"), it => copy it) }
    wait(1m)
    reword_circumstance(book.ed, coastal, it => Wording { ..it, theme: :money })
    reword_circumstance(book.ed, coastal, it => copy it)
    if is_redefined {
      reword_circumstance(book.ed, coastal, it => Wording { ..it, meaning: "By the sea." })
    }

    book.correct("Wells", ["Rural", "Locally run", "Coastal"])
    book.correct("Springs", ["Rural", "Staged", "Coastal"])
    lesson = book.pat.open_tab("/lessons/{book.id("Fees")}")
    expect lesson.texts(css(".divider h3")) == ["Coastal"]
    named = lesson.texts(css(".unchecked")).map(it => Text(it.cut(':').1 else ""))
    expected: List<Text> = if is_redefined {
      [" Pumps, Taps."]
    } else if has_checked_taps {
      []
    } else {
      [" Taps."]
    }

    expect named == expected
    expect book.pat.open_tab("/?search=Fees").count(css(".unchecked")) == expected.size
    expect book.plan().count(css(".unchecked")) == expected.size
  })
}

test "a risk marks a contrary project as disputed, even if it doesn't match" {
  play(() => {
    book = TrialBook()
    book.limit("Stages", "Staged", :ordinary)
    _ = cite_project(book.ann, book.id("Stages"), book.id("Port"), :supports)
    expect book.plan().texts(css(".unlike .warning")) == ["Disputed: cited on both sides"]
  })
}

test "a project is marked as disputed on both sides, wherever it's shown on both" {
  play(() => {
    ((ann, _), (ed, _)) = (invited("ann", :evaluator), invited("ed", :editor))
    (fees, local) = (write_lesson(ann, "Fees help"), add_circumstance(ed, "Locally run"))
    pumps = record_project(ann, "Pumps", [local])
    (anns, eds) = (each(Stance.all), each(Stance.all))
    _ = cite_project(ann, fees, record_project(ann, "Wells", [local]), :supports)
    _ = cite_project(ann, fees, pumps, anns)
    _ = cite_project(ed, fees, pumps, eds)
    screens: [Text] = ["/lessons/{fees}", "/plan?ticks={local}"]
    for address in screens {
      marks = ed.open_tab(address).count(css(".badge", text: "Disputed: cited on both sides"))
      expect marks == if anns == eds { 0 } else { 2 }
    }
  })
}

test "a lesson that has no divider says that retired circumstances weren't compared" {
  play(() => {
    (ed, _) = invited("ed", :editor)
    (fees, local) = write_divided_lesson(ed, ed)
    ed.send(Server.circumstances.set_retired(local, true))
    expect ed.open_tab("/lessons/{fees}").has_text(css(".sign"), "Retired ones aren't compared.")
  })
}

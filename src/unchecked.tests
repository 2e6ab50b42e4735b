// A project that was last saved before a circumstance joined the list may only seem to lack it.
// Wherever a screen relies on that, it gives a caution.
import test_tabs { css }
import server/scenarios { becomes_true, wait }
import ../share/wordings { Wording }
import ./circumstances
import ./lessons
import ./main { play }
import ./helpers/accounts { invited, joined, signed_in }
import ./helpers/actions {
  add_circumstance, add_limit, cite_project, correct_project, record_project, reword_circumstance,
  set_circumstances, write_lesson,
}
import ./helpers/list_changes { change_list }
import ./helpers/sample_book { SampleBook }
import ./helpers/screens { dividers_shown, open_tick_projects }
import ./helpers/trial_book { TrialBook }

with scenarios, test_tabs

test "a divider, a limit or a warning sign says when a project only seems to lack it" {
  play(() => {
    (ed, _) = invited("ed", :editor)
    (fees, older) = (write_lesson(ed, "Fees help"), record_project(ed, "Pumps"))
    wait(1m)
    local = add_circumstance(ed, "Locally run")
    newer = record_project(ed, "Wells", [local])
    (is_divider, is_limit) = (each(true, false), each(true, false))
    _ = cite_project(ed, fees, if is_divider { newer } else { older }, :supports)
    _ = cite_project(ed, fees, if is_divider { older } else { newer }, :contradicts)
    if is_limit {
      add_limit(ed, fees, local, kind: if is_divider { :ordinary } else { :exclusion })
    }

    screens: [Text] = ["/lessons/{fees}", "/", "/plan?ticks={local}"]
    expect screens.map(it => ed.open_tab(it).count(css(".unchecked")) == 1)
      == [true, true, is_limit]
    side = if is_divider { "contrary" } else { "supporting" }
    for address in [screens[0], screens[2]] {
      expect ed.open_tab(address).texts(css(".unchecked")).all(it => it.starts_with("Some {side}"))
    }

    set_circumstances(ed, older, [])
    expect screens.all(it => ed.open_tab(it).count(css(".unchecked")) == 0)
  })
}

test "a risk says when a project wasn't checked for a reason, even one that isn't a limit" {
  play(() => {
    var book = TrialBook()
    wait(1m)
    book.add("Coastal")
    for name in ["Pumps", "Taps", "Roads", "Bridges"] { book.correct(name, ["Coastal"]) }
    tab = book.plan()
    expect tab.texts(css(".unchecked"))
      == ["Some contrary projects haven't been checked for: Coastal."]
    tab.click("Coastal")
    expect tab.texts(css(".unchecked"))
      == ["Some supporting projects haven't been checked for: Coastal."]
  })
}

test "a new heading or an unchanged save neither adds nor clears a caution, but a new meaning adds one" {
  play(() => {
    var book = TrialBook()
    wait(1m)
    book.add("Coastal")
    coastal = book.id("Coastal")
    wait(1m)
    (has_checked_taps, is_redefined) = (each(false, true), each(false, true))
    correct_project(book.bo, book.id("Pumps"), it => copy it)
    if has_checked_taps { correct_project(book.bo, book.id("Taps"), it => copy it) }
    wait(1m)
    reword_circumstance(book.ed, coastal, it => Wording { ..it, theme: :money })
    reword_circumstance(book.ed, coastal, it => copy it)
    if is_redefined {
      reword_circumstance(book.ed, coastal, it => Wording { ..it, meaning: "By the sea." })
    }

    book.correct("Wells", ["Rural", "Locally run", "Coastal"])
    book.correct("Springs", ["Rural", "Staged", "Coastal"])
    lesson = book.pat.open_tab("/lessons/{book.id("Fees")}")
    expect lesson.texts(css(".divider h3")) == ["Coastal"]
    named = lesson.texts(css(".unchecked")).map(it => Text(it.cut(':').1 else ""))
    expected: List<Text> = if is_redefined {
      [" Pumps, Taps."]
    } else if has_checked_taps {
      []
    } else {
      [" Taps."]
    }

    expect named == expected
    expect book.pat.open_tab("/?search=Fees").count(css(".unchecked")) == expected.size
    expect book.plan().count(css(".unchecked")) == expected.size
  })
}

test "a divider that's newer than a contrary project comes with a warning, until that's checked" {
  play(() => {
    book = SampleBook()
    wait(1m)
    peaceful = add_circumstance(book.edith, "Peaceful")
    for name in ["Sylhet", "Kaski"] {
      set_circumstances(book.edith, book.project(name), [peaceful])
    }

    tab = book.edith.open_tab("/lessons/{book.lesson("Building")}")
    expect dividers_shown(tab) == ["Peaceful"]
      and tab.has_text(css(".unchecked"), "Kivu Market Roads")

    form = book.edith.open_tab("/projects/{book.project("Kivu")}/edit", browser: "phone")
    form.click("Save")
    expect becomes_true(15s, () => tab.count(css(".unchecked")) == 0)
    book.edith.send(Server.circumstances.set_retired(peaceful, true))
    expect becomes_true(15s, () => dividers_shown(tab).is_empty())
    wait(1m)
    book.edith.send(Server.circumstances.set_retired(peaceful, false))
    expect becomes_true(15s, () => tab.count(css(".unchecked")) == 1)
  })
}

test "a planner is told that a contrary project wasn't checked for a limit" {
  play(() => {
    book = SampleBook()
    wait(1m)
    peaceful = add_circumstance(book.edith, "Peaceful")
    for name in ["Sylhet", "Kaski"] {
      set_circumstances(book.edith, book.project(name), [peaceful])
    }

    add_limit(book.edith, book.lesson("Building"), peaceful)
    tab = joined("pat").open_tab("/plan?ticks={peaceful}")
    expect tab.texts(css(".alert")) == [
      "Your plan is within this lesson's limits: Peaceful.",
      "Some contrary projects haven't been checked for: Peaceful.",
    ]
  })
}

test "ticking a project doesn't count as checking it for its other circumstances" {
  play(() => {
    book = TrialBook.with_metered()
    _ = book.ed.send(book.saving("Metered", ["Wells", "Springs"]))
    expect book.ed.send(book.saving("Staged", ["Pumps", "Taps"])) == 2
    compared = book.pat.send(Server.lessons.one(book.id("Fees"))).comparisons
    expect compared.filter(it => it.name == "Metered").flat_map(it => it.unchecked)
      == ["Pumps", "Taps"]
    expect book.pat.open_tab("/lessons/{book.id("Fees")}").count(css(".unchecked")) == 1
  })
}

test "a warning sign that's ticked under its new meaning names the supporting projects to check" {
  play(() => {
    var book = TrialBook()
    wait(1m)
    book.add("Coastal")
    tab = open_tick_projects(book.ed, "Coastal")
    for name in ["Ferry", "Port"] { tab.click(name) }
    change_list(signed_in("admin"), :redefine("Coastal", "By the sea."))
    wait(20s)
    expect tab.has_text(css(".alert"), "By the sea.")
    tab.click("Save")
    expect book.projects_with("Coastal") == []
    tab.click("Use the new words")
    tab.click("Save")
    expect tab.is_visible("2 projects changed.")

    tab.visit("/?search=Stages")
    expect tab.texts(css("article .badge"))
      == ["Clean divider: Staged", "Warning sign: Coastal", "Not fully checked: Coastal"]
    tab.click("Stages")
    expect tab.texts(css(".unchecked")) == [
      "Some supporting projects were saved before this was on the list. Check them and save them again: Roads, Bridges.",
    ]
  })
}

import test_tabs { css }
import server/scenarios
import ./circumstances
import ./main { play }
import ./helpers/accounts { invited }
import ./helpers/actions { facts_of, write_divided_lesson }
import ./helpers/sample_book { SampleBook }
import ./helpers/screens { comparisons_shown, dividers_shown }
import ./helpers/trial_book { TrialBook }

// Each letter is a project, and is "y" if it has the circumstance.
fn verdict_of(supporting: Str, contrary: Str) -> Verdict {
  Sides { supporting: projects_of(supporting), contrary: projects_of(contrary) }.judge("y")
}

fn projects_of(letters: Str) -> List<Project> {
  letters.bytes.map(letter => Project {
    recorder_id: "ann",
    facts: facts_of("Wells", ["{Char(letter)}"]),
    saved_at: Moment.epoch(),
  })
}

test "a clean divider needs a project on each side, and no exception" {
  expect verdict_of(each("y", "yyy"), each("n", "nn")) == :clean
  expect verdict_of(each("", "yy"), "") == :mixed
  expect verdict_of("", each("nn", "yy")) == :mixed
  expect verdict_of("y", "y") == :mixed and verdict_of("n", "n") == :mixed
}

test "the reverse of a clean divider is a warning sign" {
  expect verdict_of("nn", "y") == :warning
  expect verdict_of("nn", "yn") == :mixed and verdict_of("ny", "yy") == :mixed
}

test "a near miss has one exception, on a side with enough projects" {
  expect verdict_of("yny", "n") == :near and verdict_of("y", "ny") == :near
  expect verdict_of("yn", "n") == :mixed and verdict_of("yyy", "y") == :mixed
  expect verdict_of("yyn", "ny") == :mixed and verdict_of("yynn", "n") == :mixed
}

// ## Through the page

test "a lesson shows its clean divider, and how each circumstance falls on the two sides"
    with scenarios, test_tabs {
  play(() => {
    book = SampleBook()
    tab = book.bruno.open_tab("/lessons/{book.lesson("User fees")}")
    expect dividers_shown(tab) == ["Locally run"]
    expect tab.has_text(css(".divider"), "3 supporting projects, and missing from 2 contrary")
    expect tab.texts(css(".sign.contradicts h3")) == ["Private operator"]
    expect tab.texts(css("mark")) == ["Locally run", "Locally run", "Locally run"]

    tab.click("Side by side")
    expect comparisons_shown(tab) == [
      "Locally run | 3 of 3 | 0 of 2 | Clean divider",
      "Private operator | 0 of 3 | 2 of 2 | Warning sign",
      "Built in stages | 2 of 3 | 0 of 2 | Near miss Mzimba Boreholes lacks it",
      "Local spare parts | 3 of 3 | 1 of 2 | Near miss Beira Standpipes has it",
      "Fragile or conflict-affected | 0 of 3 | 1 of 2 | Doesn't divide them",
      "Rural | 2 of 3 | 1 of 2 | Doesn't divide them",
      "Steady cash incomes | 1 of 3 | 1 of 2 | Doesn't divide them",
      "Training included | 1 of 3 | 0 of 2 | Doesn't divide them",
    ]
    expect tab.count(css(".supports .filled")) == 12 and tab.count(css(".contradicts .filled")) == 6
  })
}

test "a lesson that has no divider says that retired circumstances weren't compared"
    with scenarios, test_tabs {
  play(() => {
    (ed, _) = invited("ed", :editor)
    (fees, local) = write_divided_lesson(ed, ed)
    ed.send(Server.circumstances.set_retired(local, true))
    expect ed.open_tab("/lessons/{fees}").has_text(css(".sign"), "Retired ones aren't compared.")
  })
}

test "it's too early to compare a lesson that has only one side" with scenarios, test_tabs {
  play(() => {
    var book = TrialBook()
    book.write("Tolls", :transport, ["Roads"], [])
    tab = book.ann.open_tab("/lessons/{book.id("Tolls")}")
    expect tab.has_text(css(".sign"), "at least one supporting project and one contrary project")
    tab.click("Side by side")
    expect comparisons_shown(tab) == ["Staged | 1 of 1 | 0 of 0 | Too early to say"]

    book.write("Dredging", :transport, ["Port"], [])
    tab.visit("/lessons/{book.id("Dredging")}")
    tab.click("Side by side")
    expect tab.is_visible("No cited project has a circumstance to compare.")
  })
}

// Finding a project in the dialog that cites one.
import test_tabs { BrowserTab, css }
import server/scenarios
import ./main { play }
import ./rows { Facts }
import ./helpers/accounts { invited }
import ./helpers/actions { facts_of, record_facts, record_project, write_lesson }
import ./helpers/trial_book { TrialBook }

with scenarios, test_tabs

const no_match = "No project matches. Record it under Projects first."

fn offered(tab: BrowserTab, typed: Str) -> List<Text> {
  tab.type("Project", typed)
  names = tab.texts(css("[role=option]"))
  expect tab.is_visible(no_match) == names.is_empty()
  names
}

test "a project is found whatever the spaces, and by its country and name in either order" {
  play(() => {
    book = TrialBook()
    _ = record_facts(book.bo, Facts { ..facts_of("Lake  Dam", []), country: "Kenya" })
    tab = book.bo.open_tab("/lessons/{book.id("Fees")}")
    tab.click("Cite a project")
    expect offered(tab, "Malawi ")
      == ["Bridges", "Ferry", "Port", "Pumps", "Roads", "Springs", "Taps", "Wells"]
    for typed in [" Wells", "Malawi Wells", "wells  MALAWI"] {
      expect offered(tab, typed) == ["Wells"]
    }

    expect offered(tab, "Kenya Wells").is_empty()
    for typed in ["dam kenya", "Lake Dam"] { expect offered(tab, typed) == ["Lake Dam"] }
    tab.click(css("[role=option]"))
    tab.click("It contradicts the lesson")
    tab.type("What did you find?", "It silted up.")
    tab.click("Cite it")
    expect tab.is_visible("It silted up.")
  })
}

// ## Any search

const places: List<(Text, Text)> = [
  ("Işık Barajı", "Türkiye"),
  ("Lake  Dam", "Kenya"),
  ("Lake\u{200b}side Road", "South\u{a0}Sudan"),
  ("Road", "Kenya"),
  ("Straße 9", "Sudan"),
]

// The ways that someone might type one word, and the positions above of the projects that have it.
table Word | spellings: List<Text>            | found_in: List<Int> {
  lake     | ["Lake", "LAKE", "lake\u{200e}"] | [1, 2]
  lakeside | ["lakeside", "KESI"]             | [2]
  dam      | ["Dam", "dAM"]                   | [1]
  road     | ["road", "Roa"]                  | [2, 3]
  kenya    | ["Kenya", "KEN"]                 | [1, 3]
  sudan    | ["sudan", "Sudan"]               | [2, 4]
  light    | ["IŞIK", "ışık", "turkiye"]      | [0]
  street   | ["STRASSE", "straße", "9"]       | [4]
  nowhere  | ["Wells", "DamKenya"]            | []
}

const gaps: List<Text> = [" ", "  ", "\u{a0}", "\u{3000}"]

fn Word.spelled(self, choice: Size) -> Text { @spellings[choice % @spellings.size] }

test "for any two words, just the projects that have both are offered" {
  set_time_limit(5m)
  play(() => {
    (bo, _) = invited("Bo", :evaluator)
    for (name, country) in places {
      _ = record_facts(bo, Facts { ..facts_of(name, []), country })
    }

    tab = bo.open_tab("/lessons/{write_lesson(bo, "Fees help")}")
    tab.click("Cite a project")
    names = offered(tab, "a")
    expect names.size == places.size

    for i, first in Word.all {
      for j, second in Word.all {
        gap = gaps[(i + j) % gaps.size]
        (before, after) = (gap.repeat(j % 2), gap.repeat(i % 2))
        typed = "{before}{first.spelled(j)}{gap}{second.spelled(i)}{after}"
        expected = first.found_in.filter(it => second.found_in.has(it)).map(it => names[it])
        expect offered(tab, typed).sorted() == expected.sorted()
      }
    }
  })
}

// ## Which comes first

test "a project whose whole name was typed comes first, in any order and with its country" {
  play(() => {
    (bo, _) = invited("Bo", :evaluator)
    for name in ["Big Lake Dam", "Dam Lake", "Lake  Dam"] { _ = record_project(bo, name) }
    tab = bo.open_tab("/lessons/{write_lesson(bo, "Fees help")}")
    tab.click("Cite a project")
    for typed in ["Lake Dam", " lake   DAM ", "Malawi Lake Dam"] {
      expect offered(tab, typed) == ["Lake Dam", "Dam Lake", "Big Lake Dam"]
    }

    expect offered(tab, "lake malawi dam").last() == "Big Lake Dam"
    _ = record_project(bo, "Malawi Lake Dam")
    tab.reload()
    tab.click("Cite a project")
    expect offered(tab, "malawi lake dam ")[..2] == ["Malawi Lake Dam", "Lake Dam"]
  })
}

test "a project is offered by its whole name, though fifty earlier names contain that" {
  play(() => {
    (ann, _) = invited("ann", :evaluator)
    for number in 1..=50 { _ = record_project(ann, "Area {number} Water Supply") }
    _ = record_project(ann, "Water Supply")
    tab = ann.open_tab("/lessons/{write_lesson(ann, "Fees help")}")
    tab.click("Cite a project")
    tab.type("Project", "Water Supply")
    expect tab.texts(css("[role=option]")).has("Water Supply")
  })
}

test "any project can be cited by typing its name, however many others match" {
  play(() => {
    (ann, _) = invited("ann", :evaluator)
    (name, country) = each(("Lower Niger", "Mali"), ("Niger Dam", "Mali"), ("Dam", "Nigeria"))
    for number in 0..each(49, 50, 70) {
      _ = record_facts(ann, Facts { ..facts_of("{name} {number}", []), country })
    }

    _ = record_project(ann, "Niger")
    tab = ann.open_tab("/lessons/{write_lesson(ann, "Fees help")}")
    tab.click("Cite a project")
    tab.click("It contradicts the lesson")
    tab.type("What did you find?", "They didn't.")
    tab.type("Project", "Niger")
    tab.press("enter")
    expect tab.texts(css(".evidence.contradicts h3")) == ["Niger"]
  })
}

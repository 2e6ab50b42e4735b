// The example under "Trying it" in README.md, step by step.
import test_tabs { css, open_tab }
import server/scenarios
import ./main { play }
import ./helpers/accounts { sign_in_by_form }
import ./helpers/screens { dividers_shown, risks_shown }

const example: List<(Text, List<Text>, Text)> = [
  ("Wells", ["Rural", "Locally run"], "It supports the lesson"),
  ("Springs", ["Locally run"], "It supports the lesson"),
  ("Pumps", ["Rural"], "It contradicts the lesson"),
  ("Taps", [], "It contradicts the lesson"),
]

test "the README's example leads to a clean divider and a risk" with scenarios, test_tabs {
  play(() => {
    tab = open_tab("/")
    sign_in_by_form(tab, "admin", "a-password")
    tab.click("Circumstances")
    tab.click("Start from a suggested list")
    for (name, had, _) in example {
      tab.click("Projects")
      tab.click("Record a project")
      tab.type("Name", name)
      tab.type("Country", "Malawi")
      tab.type("Sector", "water")
      tab.type("Year it finished", "2020")
      for circumstance in had { tab.click(circumstance) }
      tab.click("Record it")
    }

    tab.click("Lessons")
    tab.click("Write a lesson")
    tab.type("The claim", "User fees improve upkeep")
    tab.type("Sector", "water")
    tab.click("Add it to the book")
    for (name, _, side) in example {
      tab.click("Cite a project")
      tab.type("Project", name)
      tab.click(css("[role=option]"))
      tab.click(side)
      tab.type("What did you find?", "See the report.")
      tab.click("Cite it")
    }

    expect dividers_shown(tab) == ["Locally run"]
    tab.click("Plan")
    tab.click("Rural")
    expect risks_shown(tab) == ["User fees improve upkeep: lacks Locally run"]
    tab.click("Locally run")
    expect tab.is_visible("Risks (0)")
  })
}

// Finding a project in the dialog that cites one.
import test_tabs { BrowserTab, css }
import server/scenarios
import ./main { play }
import ./projects { facts_of, record_facts }
import ./rows { Facts }
import ./trial_book { TrialBook }

with scenarios, test_tabs

const no_match = "No project matches. Record it under Projects first."

fn offered(tab: BrowserTab, typed: Str) -> List<Text> {
  tab.type("Project", typed)
  names = tab.texts(css("[role=option]"))
  expect tab.is_visible(no_match) == names.is_empty()
  names
}

test "a project is found whatever the spaces, and by its country and name in either order" {
  play(() => {
    book = TrialBook()
    _ = record_facts(book.bo, Facts { ..facts_of("Lake  Dam", []), country: "Kenya" })
    tab = book.bo.open_tab("/lessons/{book.id("Fees")}")
    tab.click("Cite a project")
    expect offered(tab, "Malawi ")
      == ["Bridges", "Ferry", "Port", "Pumps", "Roads", "Springs", "Taps", "Wells"]
    for typed in [" Wells", "Malawi Wells", "wells  MALAWI"] {
      expect offered(tab, typed) == ["Wells"]
    }

    expect offered(tab, "Kenya Wells").is_empty()
    for typed in ["dam kenya", "Lake Dam"] { expect offered(tab, typed) == ["Lake Dam"] }
    tab.click(css("[role=option]"))
    tab.click("It contradicts the lesson")
    tab.type("What did you find?", "It silted up.")
    tab.click("Cite it")
    expect tab.is_visible("It silted up.")
  })
}

// Names that would look like another, and answers that would look blank, as people send them.
import test_tabs { css }
import server/scenarios
import ./main { play }
import ./people
import ./plans
import ./helpers/accounts { post_join_as, signed_in }
import ./helpers/actions { answer_risk, answers_on, record_project, ticks }
import ./helpers/trial_book { TrialBook }

with scenarios

const why = "invisible"

test "a name with a blank, a control character or a change of direction is refused" with test_tabs {
  play(() => {
    (book, admin) = (TrialBook(), signed_in("admin"))
    for name in ["Ed\u{2800}", "Ed\u{0}", "\u{202e}dE"] {
      expect admin.send(Server.people.invite(name, "twin@example.com", :planner)) fails e
        and e.message.contains(why)
      expect post_join_as(name, "twin", none).contains(why)
    }

    for name in ["Wells\u{2800}", "North\nRoad"] {
      expect record_project(book.bo, name) fails e and e.message.contains(why)
    }

    expect book.pat.send(Server.plans.save(ticks([]), none, "\u{0}")) fails e
      and e.message.contains(why)

    tab = book.ed.open_tab("/circumstances")
    tab.click("Add a circumstance")
    tab.type("Name", "Rural\u{2800}")
    tab.click("Add")
    expect tab.has_text(css(".field-error"), why)
  })
}

test "an answer that shows nothing is blank, and one of two lines isn't" {
  play(() => {
    book = TrialBook()
    (plan, fees) = (book.save_plan(book.pat), book.id("Fees"))
    for text in ["\u{0}", "\u{2800}", " \u{202e}\n\u{2066}\u{2800}\u{7f}"] {
      expect answer_risk(book.pat, plan, fees, text) fails e
        and e.message == "An answer can't be blank."
    }

    answer_risk(book.pat, plan, fees, "One line.\nAnother.")
    expect answers_on(book.pat, plan).map(it => Text(it.text)) == ["One line.\nAnother."]
  })
}

test "Turkish capitals don't make a new name, but an accent does" {
  play(() => {
    bo = TrialBook().bo
    for name in ["Işık Barajı", "İzmir Port", "Sao Tome Port", "São Tomé Port", "سد النهضة"] {
      _ = record_project(bo, name)
    }

    for name in ["IŞIK BARAJI", "izmir port"] {
      expect record_project(bo, name) fails e and e.message.contains("already in the book")
    }
  })
}

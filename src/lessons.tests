import test_tabs { css }
import server/scenarios
import ./main { play }
import ./helpers/accounts { invited }
import ./helpers/actions { delete_lesson, reword_lesson, write_lesson }

with scenarios

test "a planner can't write a lesson, and not even an admin can change someone else's" {
  play(() => {
    fees = write_lesson(invited("ann", :evaluator).0, "Fees help")
    expect write_lesson(invited("pat").0, "Fees hurt") fails e and e.kind is :forbidden

    (admin, _) = invited("ada", :admin)
    expect not admin.send(Server.lessons.one(fees)).may_change
    expect reword_lesson(admin, fees, "Fees hurt") fails e and e.kind is :forbidden
    expect delete_lesson(admin, fees) fails e and e.kind is :forbidden
  })
}

test "an evaluator writes a lesson, edits it and deletes it" with test_tabs {
  play(() => {
    tab = invited("ann", :evaluator).0.open_tab("/")
    tab.click("Write a lesson")
    tab.type("The claim", "Fees help")
    tab.type("Sector", "water")
    tab.click("Add it to the book")
    tab.click("Edit")
    tab.type("The claim", "User fees improve upkeep")
    tab.click("Save")
    expect tab.texts(css("h1")) == ["User fees improve upkeep"]

    address = tab.address()
    tab.click("Delete")
    tab.click("Delete it")
    expect tab.address() == "/"
    tab.visit(address)
    expect tab.is_visible("That lesson isn't in the book.")
  })
}

import test_tabs { css }
import server/scenarios { TestClient }
import ./main { play }
import ./people { invited }

with scenarios

pub fn write_lesson(author: TestClient, text: Str) -> Text {
  author.send(Server.lessons.write(Statement { claim: text, sector: :water, reasoning: "" }))
}

pub fn reword_lesson(person: TestClient, id: Str, text: Str) {
  seen = person.send(Server.lessons.one(id)).lesson.statement
  _ = person.send(Server.lessons.revise(id, Edit.of(seen, Statement { ..seen, claim: text })))
}

pub fn delete_lesson(person: TestClient, id: Str) {
  person.send(Server.lessons.delete(Seen.of(person.send(Server.lessons.one(id)).lesson)))
}

test "a planner can't write a lesson, and not even an admin can change someone else's" {
  play(() => {
    fees = write_lesson(invited("ann", :evaluator).0, "Fees help")
    expect write_lesson(invited("pat").0, "Fees hurt") fails e and e.kind is :forbidden

    (admin, _) = invited("ada", :admin)
    expect not admin.send(Server.lessons.one(fees)).may_change
    expect reword_lesson(admin, fees, "Fees hurt") fails e and e.kind is :forbidden
    expect delete_lesson(admin, fees) fails e and e.kind is :forbidden
  })
}

test "an evaluator writes a lesson, edits it and deletes it" with test_tabs {
  play(() => {
    tab = invited("ann", :evaluator).0.open_tab("/")
    tab.click("Write a lesson")
    tab.type("The claim", "Fees help")
    tab.type("Sector", "water")
    tab.click("Add it to the book")
    tab.click("Edit")
    tab.type("The claim", "User fees improve upkeep")
    tab.click("Save")
    expect tab.texts(css("h1")) == ["User fees improve upkeep"]

    address = tab.address()
    tab.click("Delete")
    tab.click("Delete it")
    expect tab.address() == "/"
    tab.visit(address)
    expect tab.is_visible("That lesson isn't in the book.")
  })
}

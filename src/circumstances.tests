import server/scenarios { TestClient, anonymous }
import ./main { play }
import ./people { invited }

with scenarios

pub fn add_circumstance(editor: TestClient, name: Str) -> Text {
  editor.send(Server.circumstances.add(Wording { name, meaning: "", theme: :setting }))
}

fn names(reader: TestClient) -> List<Text> {
  reader.send(Server.circumstances.list()).map(it => Text(it.wording.name))
}

test "the list is alphabetical, and has each name once, however it's typed" {
  play(() => {
    (editor, _) = invited("edith", :editor)
    for name in ["Rural", "built in stages", "Locally run"] { _ = add_circumstance(editor, name) }
    expect add_circumstance(editor, " RURAL ") fails e
      and e.message == "That's already on the list."
    expect names(editor) == ["built in stages", "Locally run", "Rural"]
  })
}

test "an evaluator can't add to the list, and a visitor can't read it" {
  play(() => {
    (evaluator, _) = invited("ann", :evaluator)
    expect add_circumstance(evaluator, "Rural") fails e and e.kind is :forbidden
    expect names(anonymous()) fails e and e.kind is :signed_out
  })
}

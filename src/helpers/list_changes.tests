// What an editor may do to the list of circumstances while someone else is relying on it.
import server/scenarios { TestClient }
import ../../share/themes { Theme }
import ../../share/wordings { Wording }
import ../circumstances
import ./actions { add_circumstance, delete_circumstance, reword_circumstance }

// A circumstance goes by the name that it has just before the change.
pub type ListChange =
  | add(name: Text)
  | rename(name: Text, to: Text)
  | redefine(name: Text, meaning: Text)
  | move(name: Text, theme: Theme)
  | retire(name: Text)
  | bring_back(name: Text)
  | delete(name: Text)

pub fn change_list(editor: TestClient, change: ListChange) {
  match change {
    :add(name) => _ = add_circumstance(editor, name)
    :rename(name, to) => reword(editor, name, it => Wording { ..it, name: to })
    :redefine(name, meaning) => reword(editor, name, it => Wording { ..it, meaning })
    :move(name, theme) => reword(editor, name, it => Wording { ..it, theme })
    :retire(name) => editor.send(Server.circumstances.set_retired(listed_id(editor, name), true))
    :bring_back(name) =>
      editor.send(Server.circumstances.set_retired(listed_id(editor, name), false))
    :delete(name) => delete_circumstance(editor, listed_id(editor, name))
  }
}

fn reword(editor: TestClient, name: Str, reworded: fn(Wording) -> Wording) {
  reword_circumstance(editor, listed_id(editor, name), reworded)
}

fn listed_id(reader: TestClient, name: Str) -> Text {
  list = reader.send(Server.circumstances.list())
  list.first_where(it => it.wording.name == name)?.id else panic("not listed")
}

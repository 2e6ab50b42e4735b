// A circumstance's words, which the server saves. A form shows the message after each `where`.
import ./themes { Theme }

pub type CircumstanceName = Text
  where not it.is_blank() and it.char_count() <= 40, "Enter a name of up to 40 characters."

pub type Meaning = Text where it.char_count() <= 200, "Keep this to 200 characters."

pub data Wording { name: CircumstanceName, meaning: Meaning, theme: Theme }

// What a tick on a circumstance stands for. Its theme only says where it's listed.
pub data Definition { key id: Text, name: Text, meaning: Text }

pub fn Wording.definition(self, id: Str) -> Definition {
  Definition { id, name: @name, meaning: @meaning }
}

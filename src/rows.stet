// The rows that the server saves, and their indexes. A form shows the message after each `where`.
import unicode
import server/store
import ../share/themes { Theme }

pub type UserName = Text
  where not it.is_blank() and it.char_count() <= 100, "Enter a name of up to 100 characters."

// ## Circumstances

pub type CircumstanceName = Text
  where not it.is_blank() and it.char_count() <= 40, "Enter a name of up to 40 characters."

pub type Meaning = Text where it.char_count() <= 200, "Keep this to 200 characters."

pub data Wording { name: CircumstanceName, meaning: Meaning, theme: Theme }

// A retired circumstance is no longer offered, but stays on the projects that have it.
pub data Circumstance { wording: Wording, added_at: Moment, is_retired: Bool = false }

pub data CircumstanceIndexes { name: store.Index<Text> }

pub CircumstanceIndexes is store.Indexes<Text, Circumstance> {
  fn add_keys(edit self, _id: Text, circumstance: Circumstance) {
    @name.add_unique(unicode.name_key(circumstance.wording.name))
  }
}

// Comparing the names that people type.
import unicode

// Two names look alike if they differ only in case, in their spaces' width, or in characters that
// aren't drawn.
pub fn look_of(name: Str) -> Text {
  drawn = unicode.split_where(name, unicode.is_default_ignorable).join("")
  unicode.name_key(unicode.words(drawn).join(" "))
}

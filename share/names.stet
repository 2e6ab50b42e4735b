// Comparing the names that people type.
import unicode

// Two names look alike if they differ only in case, in their spaces' width, or in characters that
// aren't drawn.
pub fn look_of(name: Str) -> Text {
  drawn = unicode.split_where(name, unicode.is_default_ignorable).join("")
  unicode.name_key(unicode.words(drawn).join(" "))
}

// A name that's new or changed has to be plain. One that's already saved may not be.
pub fn is_plain(name: Str) -> Bool { not name.chars.any(c => is_misleading(c)) }

fn is_misleading(c: Char) -> Bool {
  match c {
    '\u{0}'..='\u{1f}' | '\u{7f}'..='\u{9f}' => true  // control characters
    '\u{2028}' | '\u{2029}' => true  // the other line breaks
    '\u{202a}'..='\u{202e}' | '\u{2066}'..='\u{2069}' => true  // changes of direction
    '\u{2800}' => true  // the Braille blank
    else => false
  }
}

// Comparing and checking the names that people type.
import calls
import unicode

// Two names look alike if they differ only in case, in their spaces' width, in characters that
// aren't drawn, or in the dot on an i.
pub fn look_of(name: Str) -> Text {
  drawn = unicode.split_where(name.replace("\u{2800}", " "), is_undrawn).join("")
  key = unicode.name_key(unicode.words(drawn).join(" "))

  // Turkish pairs İ with i, and I with ı. The key has İ as an i and a combining dot.
  unicode.nfc(key.replace("ı", "i").replace("i\u{307}", "i"))
}

// Whether nothing in the text would show.
pub fn looks_blank(text: Str) -> Bool { look_of(text).is_empty() }

fn is_undrawn(c: Char) -> Bool {
  unicode.is_default_ignorable(c) or (is_misleading(c) and not c.is_space())
}

// A name that's new or changed has to be plain. One that's already saved may not be.
pub fn is_plain(name: Str) -> Bool { not name.chars.any(c => is_misleading(c)) }

pub const not_plain = "That name has a line break or an invisible character, which could make it pass for another. Type it again without one."

pub fn check_is_plain(name: Str) {
  if not is_plain(name) { fail calls.invalid(not_plain, field: "name") }
}

pub type Fault = not_plain | taken

// Returns why something can't be given this name, or none if it can. It may always keep the name
// that it has, which is `was`. `is_taken` says whether something else has a name with that look.
pub fn fault_in(name: Str, was: Text?, is_taken: fn(Str) -> Bool) -> Fault? {
  if was == name { return none }
  if not is_plain(name) { return :not_plain }
  if is_taken(look_of(name)) { :taken } else { none }
}

// Refuses a name that has a fault, beside its form's field.
pub fn check(name: Str, was: Text?, if_taken: Str, is_taken: fn(Str) -> Bool) {
  fault = fault_in(name, was, is_taken) else return
  fail calls.invalid(if fault is :taken { if_taken } else { not_plain }, field: "name")
}

fn is_misleading(c: Char) -> Bool {
  match c {
    '\u{0}'..='\u{1f}' | '\u{7f}'..='\u{9f}' => true           // control characters
    '\u{2028}' | '\u{2029}' => true                            // the other line breaks
    '\u{202a}'..='\u{202e}' | '\u{2066}'..='\u{2069}' => true  // changes of direction
    '\u{2800}' => true                                         // the Braille blank
    else => false
  }
}

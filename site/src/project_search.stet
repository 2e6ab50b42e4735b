// Finds the projects that an evaluator may mean by the words that they've typed.
import text_search
import widgets/combobox { Option }
import ../../share/names { look_of }
import ../../src/projects { ListedProject }

const max_offered = 50

// Case, accents, spacing and characters that aren't drawn make no difference to this. So a search
// finds any project whose name would be refused as a repeat.
fn fold(text: Str) -> Text { text_search.fold(look_of(text)) }

// Its name and country are folded once, and not at each keystroke.
pub type Candidate { option: Option, name: Text, country: Text }

pub fn candidate_of(project: ListedProject) -> Candidate {
  option = Option { value: project.id, label: project.name }
  Candidate { option, name: fold(project.name), country: fold(project.country) }
}

pub fn offered(candidates: [Candidate], search: Str) -> List<Option> {
  typed = fold(search)
  found = candidates
    .filter(it => has_each_word("{it.name} {it.country}", typed))
    .sorted_by(it => rank(it.name, typed))
  found[..min(found.size, max_offered)].map(it => it.option)
}

// A project whose whole name was typed comes first, so that other matches can't crowd it out.
fn rank(name: Str, typed: Str) -> Int {
  if typed == name { return 0 }
  if typed.contains(name) { return 1 }
  if has_each_word(typed, name) { 2 } else { 3 }
}

fn has_each_word(text: Str, words: Str) -> Bool { words.words().all(word => text.contains(word)) }

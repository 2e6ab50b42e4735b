// The book's table of contents.
import server/backend { User }
import ./dividers
import ./lessons { Lesson }
import ./limits { Limit }
import ./rows
import ./state { State }

pub data Entry {
  lesson: Lesson,
  supporting: Int,
  contrary: Int,
  limits: List<Limit>,
  unused_dividers: List<Text>,  // The names of the clean dividers that aren't limits.
  unchecked_dividers: List<Text>,
}

// The newest lessons come first.
export query contents(_user: User, db: State) -> List<Entry> {
  claim succeeds and every id: Text {
    result.any(it => it.lesson.id == id) == (db.lessons.row(id) is not none)
  }

  claim succeeds and every entry in result { is_true_entry(db, entry) }

  db.lessons.all().reversed().to_list().map(((id, saved)) => entry_of(db, id, saved))
}

spec fn is_true_entry(db: State, entry: Entry) -> Bool {
  id = entry.lesson.id
  entry.supporting == dividers.cited_ids(db, id, :supports).size
    and entry.contrary == dividers.cited_ids(db, id, :contradicts).size
    and limits.are_true_limits(db, id, entry.limits)
    and dividers.are_unchecked(db, id, entry.unchecked_dividers)
    and every name: Text {
      entry.unused_dividers.has(name) == names_unused_divider(db, id, name)
    }
}

spec fn names_unused_divider(db: State, lesson_id: Str, name: Str) -> Bool {
  any id: Text {
    db.circumstances.row(id) is some(circumstance)
      and circumstance.wording.name == name
      and not circumstance.is_retired
      and dividers.is_clean_divider(db, lesson_id, id)
      and db.limits.row((lesson_id, id)) is none
  }
}

fn entry_of(db: State, id: Str, saved: rows.Lesson) -> Entry {
  claim result.lesson.id == id and is_true_entry(db, result)

  Entry {
    lesson: lessons.shown(db, id, saved),
    supporting: dividers.cited_ids(db, id, :supports).size,
    contrary: dividers.cited_ids(db, id, :contradicts).size,
    limits: limits.on_lesson(db, id),
    unused_dividers: unused_dividers(db, id),
    unchecked_dividers: dividers.unchecked_names(db, id),
  }
}

fn unused_dividers(db: State, lesson_id: Str) -> List<Text> {
  claim every name: Text {
    result.has(name) == names_unused_divider(db, lesson_id, name)
  }

  clean = dividers.compare(db, lesson_id).filter(row => row.verdict is :clean)
  clean.filter(row => not db.limits.has((lesson_id, row.circumstance_id))).map(row => row.name)
}

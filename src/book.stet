// The book's table of contents.
import server/backend { User }
import ./dividers { Sign }
import ./lessons { Lesson }
import ./limits { Limit }
import ./rows { LimitKind }
import ./state { State }

pub data Entry {
  lesson: Lesson,
  supporting: Int,
  contrary: Int,
  limits: List<Limit>,
  unused_dividers: List<Text>,  // The names of the clean dividers that aren't ordinary limits.
  unused_warnings: List<Text>,  // The names of the warning signs that aren't exclusions.
  unchecked_dividers: List<Text>,
  unchecked_warnings: List<Text>,
}

// The newest lessons come first.
export query contents(_user: User, db: State) -> List<Entry> {
  claim succeeds and every id: Text {
    result.any(it => it.lesson.id == id) == (db.lessons.row(id) is not none)
  }

  claim succeeds and every entry in result { is_true_entry(db, entry) }

  db.lessons.all().reversed().to_list().map(((id, saved)) => entry_of(db, id, saved))
}

spec fn is_true_entry(db: State, entry: Entry) -> Bool {
  id = entry.lesson.id
  entry.supporting == dividers.cited_ids(db, id, :supports).size
    and entry.contrary == dividers.cited_ids(db, id, :contradicts).size
    and limits.are_true_limits(db, id, entry.limits)
    and dividers.are_unchecked(db, id, :ordinary, entry.unchecked_dividers)
    and dividers.are_unchecked(db, id, :exclusion, entry.unchecked_warnings)
    and are_unused(db, id, :ordinary, entry.unused_dividers)
    and are_unused(db, id, :exclusion, entry.unused_warnings)
}

spec fn are_unused(db: State, lesson_id: Str, kind: LimitKind, names: [Text]) -> Bool {
  every name: Text {
    names.has(name) == any id: Text {
      db.circumstances.row(id) is some(circumstance)
        and circumstance.wording.name == name
        and not circumstance.is_retired
        and dividers.is_borne_out(db, lesson_id, id, kind)
        and db.limits.row((lesson_id, id))?.kind != kind
    }
  }
}

fn entry_of(db: State, id: Str, saved: rows.Lesson) -> Entry {
  claim result.lesson.id == id and is_true_entry(db, result)

  signs = dividers.signs_of(db, id)
  Entry {
    lesson: lessons.shown(db, id, saved),
    supporting: dividers.cited_ids(db, id, :supports).size,
    contrary: dividers.cited_ids(db, id, :contradicts).size,
    limits: limits.on_lesson(db, id),
    unused_dividers: unused_names(db, id, signs, :ordinary),
    unused_warnings: unused_names(db, id, signs, :exclusion),
    unchecked_dividers: dividers.unchecked_names(db, id, signs, :ordinary),
    unchecked_warnings: dividers.unchecked_names(db, id, signs, :exclusion),
  }
}

fn unused_names(db: State, lesson_id: Str, signs: [Sign], kind: LimitKind) -> List<Text> {
  proved require dividers.are_true_signs(db, lesson_id, signs)
  claim are_unused(db, lesson_id, kind, result)

  signs
    .filter(it => it.kind == kind and db.limits.get((lesson_id, it.circumstance_id))?.kind != kind)
    .map(it => it.name)
}

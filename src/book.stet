// The book's table of contents.
import server/backend { User }
import ./dividers
import ./lessons { Lesson }
import ./limits { Limit }
import ./state { State }

pub data Entry {
  lesson: Lesson,
  supporting: Int,
  contrary: Int,
  limits: List<Limit>,
  unused_dividers: List<Text>,  // The names of the clean dividers that aren't limits.
}

// The newest lessons come first.
export query contents(_user: User, db: State) -> List<Entry> {
  db.lessons.all().reversed().to_list().map(((id, saved)) => Entry {
    lesson: lessons.shown(db, id, saved),
    supporting: dividers.cited_ids(db, id, :supports).size,
    contrary: dividers.cited_ids(db, id, :contradicts).size,
    limits: limits.on_lesson(db, id),
    unused_dividers: unused_dividers(db, id),
  })
}

fn unused_dividers(db: State, lesson_id: Str) -> List<Text> {
  clean = dividers.compare(db, lesson_id).filter(row => row.verdict is :clean)
  clean.filter(row => not db.limits.has((lesson_id, row.circumstance_id))).map(row => row.name)
}

// Each lesson's record of who did what to it.
import server/backend { Tx }
import ./account
import ./rows { Deed }
import ./state { State }

pub data Event { key id: Text, actor: Text, at: Moment, deed: Deed }

// The newest come first.
pub fn of_lesson(db: State, lesson_id: Str) -> List<Event> {
  db.history.all().under(lesson_id).reversed().to_list().map(((key, saved)) => Event {
    id: key.1,
    actor: account.name_of(db, saved.actor_id),
    at: saved.at,
    deed: saved.deed,
  })
}

pub fn add(edit db: State, edit tx: Tx, lesson_id: Str, take deed: Deed) {
  event = rows.Event { actor_id: tx.user_id, at: tx.now, deed }
  db.history.insert((lesson_id, tx.new_id()), event)
}

// Every event is as it was, or else is new and in this user's name.
pub spec fn has_only_grown(before: State, after: State, user_id: Str) -> Bool {
  every key: (Text, Text) {
    after.history.row(key) == before.history.row(key)
      or (before.history.row(key) is none and after.history.row(key)?.actor_id == user_id)
  }
}

// Adds the deed once to each lesson that cites any of these projects.
pub fn add_where_cited(edit db: State, edit tx: Tx, project_ids: [Text], deed: Deed) {
  lesson_ids = db.lessons_citing(project_ids)
  for done, lesson_id in lesson_ids {
    invariant has_only_grown(old db, db, tx.user_id)
    invariant every i in 0..done {
      any id: Text {
        (old db).history.row((lesson_ids[i], id)) is none
          and db.history.row((lesson_ids[i], id))
            == rows.Event { actor_id: tx.user_id, at: tx.now, deed }
      }
    }

    add(edit db, edit tx, lesson_id, deed)
  }
}

// This is only for a lesson that's being deleted.
pub fn remove(edit db: State, lesson_id: Str) { _ = db.history.remove_range(:under(lesson_id)) }

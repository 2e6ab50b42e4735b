// Each lesson's record of who did what to it.
import server/backend { Tx }
import ./account
import ./rows { Deed }
import ./state { State }

pub data Event { key id: Text, actor: Text, at: Moment, deed: Deed }

// The newest come first.
pub fn of_lesson(db: State, lesson_id: Str) -> List<Event> {
  db.history.all().under(lesson_id).reversed().to_list().map(((key, saved)) => Event {
    id: key.1,
    actor: account.name_of(db, saved.actor_id),
    at: saved.at,
    deed: saved.deed,
  })
}

pub fn add(edit db: State, edit tx: Tx, lesson_id: Str, take deed: Deed) {
  event = rows.Event { actor_id: tx.user_id, at: tx.now, deed }
  db.history.insert((lesson_id, tx.new_id()), event)
}

// This is only for a lesson that's being deleted.
pub fn remove(edit db: State, lesson_id: Str) { _ = db.history.remove_range(:under(lesson_id)) }

// The limits that editors put on lessons. A limit stays if later evidence goes against it, and is
// shown as being in doubt until an editor lifts it.
import calls { CallError, Seen }
import server/backend { Tx }
import ../share/wordings { Definition }
import ./access
import ./account
import ./circumstances
import ./citations { CitedClaim }
import ./dividers
import ./history
import ./roles { Role }
import ./rows { LimitKind, Reason }
import ./state { State }

pub data Limit {
  lesson_id: Text,
  key circumstance_id: Text,
  name: Text,
  kind: LimitKind,
  reason: Text,
  editor: Text,
  is_in_doubt: Bool,
}

// These are the lesson's limits, under their own names and kinds. Each is in doubt just when it
// isn't a clean divider, or for an exclusion a warning sign.
pub spec fn are_true_limits(db: State, lesson_id: Str, sent: [Limit]) -> Bool {
  has_each = every id: Text {
    sent.any(it => it.circumstance_id == id) == (db.limits.row((lesson_id, id)) is not none)
  }

  has_each and every limit in sent {
    limit.is_in_doubt != dividers.is_borne_out(db, lesson_id, limit.circumstance_id, limit.kind)
      and db.limits.row((lesson_id, limit.circumstance_id))?.kind == limit.kind
      and db.circumstances.row(limit.circumstance_id)?.wording.name == limit.name
  }
}

// In alphabetical order.
pub fn on_lesson(db: State, lesson_id: Str) -> List<Limit> {
  claim are_true_limits(db, lesson_id, result)

  saved = db.limits_on(lesson_id)
  saved.map(((id, limit)) => shown(db, lesson_id, id, limit)).sorted_by(it => it.name)
}

fn shown(db: State, lesson_id: Str, circumstance_id: Str, saved: rows.Limit) -> Limit {
  Limit {
    lesson_id,
    circumstance_id,
    name: circumstances.name_of(db, circumstance_id),
    kind: saved.kind,
    reason: saved.reason,
    editor: account.name_of(db, saved.editor_id),
    is_in_doubt: not dividers.bears_out(db, lesson_id, circumstance_id, saved.kind),
  }
}

export mutation add(
  edit db: State,
  edit tx: Tx,
  seen: Seen<CitedClaim>,
  seen_circumstance: Seen<Definition>,
  kind: LimitKind,
  reason: Reason,
) {
  // An editor can make any clean divider a limit, and any warning sign an exclusion, so long as
  // the claim, and the circumstance's name and meaning, are the ones that they saw.
  spec seen_id = seen.value.lesson_id
  spec limit_id = seen_circumstance.value.id
  claim succeeds
    == (tx.role >= Role.editor.rank()
      and (old db).lessons.row(seen_id)?.statement.claim == seen.value.claim
      and circumstances.is_current(old db, seen_circumstance.value)
      and (old db).circumstances.row(limit_id)?.is_retired == false
      and dividers.is_borne_out(old db, seen_id, limit_id, kind)
      and (old db).limits.row((seen_id, limit_id)) is none)

  claim if succeeds {
    db.limits.row((seen_id, limit_id)) == rows.Limit { editor_id: tx.user_id, reason, kind }
  }

  access.writer(tx).check_editor()
  lesson_id = citations.unchanged_lesson_id(db, seen)
  circumstance_id = seen_circumstance.value.id
  if db.limits.has((lesson_id, circumstance_id)) {
    fail calls.invalid("That's already a limit of this lesson.")
  }

  present = circumstances.offered_definition(db, circumstance_id) else fail not_borne_out(kind)
  if not dividers.bears_out(db, lesson_id, circumstance_id, kind) { fail not_borne_out(kind) }
  circumstances.check_has_same_words(seen_circumstance, present)
  limit = rows.Limit { editor_id: tx.user_id, reason, kind }
  db.limits.insert((lesson_id, circumstance_id), limit)
  name = present.name
  deed: rows.Deed = if kind is :exclusion { :excluded(name) } else { :limited(name) }
  history.add(edit db, edit tx, lesson_id, deed)
}

fn not_borne_out(kind: LimitKind) -> CallError {
  calls.invalid(match kind {
    :ordinary => "That isn't a clean divider now, so it can't be made a limit."
    :exclusion => "That isn't a warning sign now, so it can't be made an exclusion."
  })
}

export mutation lift(edit db: State, edit tx: Tx, seen: Seen<Limit>) {
  // An editor can lift any limit that they've seen, but for someone else's on their own lesson.
  spec seen_id = seen.value.lesson_id
  spec limit_id = seen.value.circumstance_id
  claim succeeds
    == (tx.role >= Role.editor.rank()
      and (old db).limits.row((seen_id, limit_id)) is some(limit)
      and seen.value == shown(old db, seen_id, limit_id, limit)
      and (limit.editor_id == tx.user_id or (old db).lessons.row(seen_id)?.author_id != tx.user_id))

  access.writer(tx).check_editor()
  Limit { lesson_id, circumstance_id, name, .. } = seen.value
  saved = db.limits.get((lesson_id, circumstance_id))
    else fail calls.not_found("That limit has already been lifted.")
  if access.writer(tx).limit_refusal(db, lesson_id, saved) is some(reason) {
    fail calls.forbidden(reason)
  }

  seen.check_unchanged(shown(db, lesson_id, circumstance_id, saved))
  db.limits.remove((lesson_id, circumstance_id))
  deed: rows.Deed = if saved.kind is :exclusion { :lifted_exclusion(name) } else { :lifted(name) }
  history.add(edit db, edit tx, lesson_id, deed)
}

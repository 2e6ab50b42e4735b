// The lessons that evaluators write.
import calls { Edit, Seen }
import server/backend { Tx, User }
import ./access
import ./account
import ./dividers { Comparison }
import ./evidence { Evidence }
import ./history { Event }
import ./limits { Limit }
import ./rows { Statement }
import ./state { State }

pub data Lesson { key id: Text, statement: Statement, author: Text, written_at: Moment }

pub fn shown(db: State, id: Str, saved: rows.Lesson) -> Lesson {
  author = account.name_of(db, saved.author_id)
  Lesson { id, statement: saved.statement, author, written_at: saved.written_at }
}

pub data LessonPage {
  lesson: Lesson,
  evidence: Evidence,
  comparisons: List<Comparison>,
  limits: List<Limit>,
  liftable_ids: List<Text>,  // the circumstances of the limits that this reader may lift
  history: List<Event>,
  may_change: Bool,
  may_delete: Bool,
  is_claim_fixed: Bool,
}

export query one(user: User, db: State, id: Text) -> LessonPage {
  claim if db.is_valid() { succeeds == (db.lessons.row(id) is not none) }
  claim if succeeds {
    evidence.is_whole_side(db, id, :supports, result.evidence.supporting)
  }

  claim if succeeds {
    evidence.is_whole_side(db, id, :contradicts, result.evidence.contrary)
  }

  claim if succeeds { dividers.is_true_comparison(db, id, result.comparisons) }
  claim if succeeds { limits.are_true_limits(db, id, result.limits) }

  (actor, saved) = (access.reader(user), access.lesson(db, id))
  may_change = actor.lesson_refusal(saved) is none
  liftable = db.limits_on(id).filter(((_, limit)) => actor.limit_refusal(db, id, limit) is none)
  LessonPage {
    lesson: shown(db, id, saved),
    evidence: evidence.on_lesson(db, actor, id),
    comparisons: dividers.compare(db, id),
    limits: limits.on_lesson(db, id),
    liftable_ids: liftable.map(it => it.0),
    history: history.of_lesson(db, id),
    may_change,
    may_delete: may_change and is_bare(db, id),
    is_claim_fixed: rewording_refusal(db, id, saved.author_id) is not none,
  }
}

export mutation write(edit db: State, edit tx: Tx, statement: Statement) -> Text {
  access.writer(tx).check_evaluator()
  id = tx.new_id()
  db.lessons.insert(id, rows.Lesson { author_id: tx.user_id, statement, written_at: tx.now })
  history.add(edit db, edit tx, id, :wrote)
  id
}

export mutation revise(
  edit db: State,
  edit tx: Tx,
  id: Text,
  change: Edit<Statement>,
) -> Statement {
  saved = access.writer(tx).lesson_to_change(db, id)
  statement = change.over(saved.statement)
  if statement.claim != saved.statement.claim {
    if rewording_refusal(db, id, saved.author_id) is some(reason) { fail calls.invalid(reason) }
    history.add(edit db, edit tx, id, :reworded(saved.statement.claim))
  }

  if statement.reasoning != saved.statement.reasoning {
    history.add(edit db, edit tx, id, :changed_reasoning(saved.statement.reasoning))
  }

  if statement.sector != saved.statement.sector {
    history.add(edit db, edit tx, id, :changed_sector(saved.statement.sector))
  }

  db.lessons.put(id, rows.Lesson { ..saved, statement })
  statement
}

// Returns why the claim can't be reworded, or none if it can.
fn rewording_refusal(db: State, id: Str, author_id: Str) -> Str? {
  if db.is_cited_by_others(id, author_id) {
    return "Others have cited evidence on this claim, so it can't be reworded."
  }

  if db.is_limited_by_others(id, author_id) {
    return "An editor has put a limit on this claim, so it can't be reworded."
  }

  none
}

export mutation delete(edit db: State, edit tx: Tx, seen: Seen<Lesson>) {
  id = seen.value.id
  saved = access.writer(tx).lesson_to_change(db, id)
  seen.check_unchanged(shown(db, id, saved))
  if not is_bare(db, id) {
    fail calls.invalid("This lesson has evidence or a limit, so it can't be deleted.")
  }

  db.lessons.remove(id)
  history.remove(edit db, id)
}

fn is_bare(db: State, id: Str) -> Bool {
  db.citations.count_by(it => it.lesson, id) == 0 and db.limits.count_under(id) == 0
}

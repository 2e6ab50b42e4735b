// The rules on what a change has to add to a lesson's history. They're written like those in
// rules.stet, and each works out the deed from the rows that changed.
import server/saved_state { Tx }
import ./rows { Deed, Event }
import ./state { State }

pub fn statements_are_recorded(before: State, after: State, tx: Tx) -> Bool {
  after.lessons.all_changes(before.lessons, (id, was, now) => {
    statement = now?.statement else return true
    earlier = was?.statement else return is_recorded(before, after, tx, id, :wrote)
    has_claim = statement.claim == earlier.claim
      or is_recorded(before, after, tx, id, :reworded(earlier.claim))
    has_reasoning = statement.reasoning == earlier.reasoning
      or is_recorded(before, after, tx, id, :changed_reasoning(earlier.reasoning))
    has_sector = statement.sector == earlier.sector
      or is_recorded(before, after, tx, id, :changed_sector(earlier.sector))
    has_claim and has_reasoning and has_sector
  })
}

pub fn citations_are_recorded(before: State, after: State, tx: Tx) -> Bool {
  after.citations.all_changes(before.citations, (_, was, now) => {
    citation = (was else now) else return true

    // No deed says that a citation has moved to another lesson or project.
    if now is some(revised)
        and (revised.lesson_id != citation.lesson_id or revised.project_id != citation.project_id) {
      return false
    }

    // An invariant refuses a citation that has no project.
    name = after.projects.get(citation.project_id)?.facts.name else return true
    deed: Deed = match (was, now) {
      (none, _) => :cited(name, citation.finding.stance)
      (_, none) => :withdrew(name, citation.finding)
      else => :revised(name, citation.finding)
    }

    is_recorded(before, after, tx, citation.lesson_id, deed)
  })
}

pub fn limits_are_recorded(before: State, after: State, tx: Tx) -> Bool {
  after.limits.all_changes(before.limits, (key, was, now) => {
    (lesson_id, circumstance_id) = key
    name = after.circumstances.get(circumstance_id)?.wording.name else return false
    deed: Deed = match (was?.kind, now?.kind) {
      (_, some(:ordinary)) => :limited(name)
      (_, some(:exclusion)) => :excluded(name)
      (some(:exclusion), none) => :lifted_exclusion(name)
      else => :lifted(name)
    }

    is_recorded(before, after, tx, lesson_id, deed)
  })
}

pub fn corrections_are_recorded(before: State, after: State, tx: Tx) -> Bool {
  after.projects.all_changes(before.projects, (id, was, now) => {
    (some(earlier), some(project)) = (was, now) else return true
    if project.facts == earlier.facts { return true }
    deed = Deed.corrected(project.facts.name, [], [])
    after.lessons_citing([id]).all(lesson_id => is_recorded(before, after, tx, lesson_id, deed))
  })
}

pub fn retirements_are_recorded(before: State, after: State, tx: Tx) -> Bool {
  after.circumstances.all_changes(before.circumstances, (id, was, now) => {
    (some(earlier), some(circumstance)) = (was, now) else return true
    if circumstance.is_retired == earlier.is_retired { return true }
    name = circumstance.wording.name
    deed: Deed = if circumstance.is_retired { :retired(name) } else { :brought_back(name) }
    lesson_ids = after.lessons_citing(after.projects_with(id))
    lesson_ids.all(lesson_id => is_recorded(before, after, tx, lesson_id, deed))
  })
}

// Whether this change added the deed to the lesson's history, with its own user and time. The
// newest events come first, so a long history costs nothing.
fn is_recorded(before: State, after: State, tx: Tx, lesson_id: Str, deed: Deed) -> Bool {
  claim result == any id: Text {
    before.history.row((lesson_id, id)) is none
      and after.history.row((lesson_id, id)) is some(event)
      and tells_of(event, tx, deed)
  }

  for row in after.history.all().under(lesson_id).reversed() {
    if tells_of(row.value(), tx, deed) and not before.history.has(row.key()) { return true }
  }

  false
}

// The ticks that a correction lists aren't compared.
fn tells_of(event: Event, tx: Tx, deed: Deed) -> Bool {
  event.actor_id == tx.user_id and event.at == tx.now and match (event.deed, deed) {
    (:corrected(recorded, _, _), :corrected(project, _, _)) => recorded == project
    else => event.deed == deed
  }
}

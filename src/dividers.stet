// Finds the circumstances that separate a lesson's supporting projects from its contrary ones.
import fields
import ./lists { distinct }
import ./rows { Circumstance, Citation, LimitKind, Project, Stance }
import ./state { State }

// These are in the order that they're shown.
pub type Verdict =
  | clean    // Every supporting project has it, and no contrary one does.
  | warning  // The reverse: every contrary project has it, and no supporting one does.
  | near     // It would be clean but for one project.
  | mixed    // Anything else, including when a side is empty.

// Whether one project has one circumstance.
pub data Mark { project_name: Text, has_it: Bool }

pub data Comparison {
  key circumstance_id: Text,
  name: Text,
  meaning: Text,
  supporting: List<Mark>,
  contrary: List<Mark>,
  verdict: Verdict,
  // The projects that were last saved before it could be ticked, and so may only seem to lack it.
  // They're supporting ones for a warning sign, and otherwise contrary ones.
  unchecked: List<Text>,
}

pub Comparison is fields.Fields

// ## The brief's definition
// This is written in terms of the saved rows, and shares nothing with the code below.

pub spec fn is_clean_divider(db: State, lesson_id: Str, circumstance_id: Str) -> Bool {
  side_has(db, lesson_id, :supports, circumstance_id)
    and not side_lacks(db, lesson_id, :supports, circumstance_id)
    and side_lacks(db, lesson_id, :contradicts, circumstance_id)
    and not side_has(db, lesson_id, :contradicts, circumstance_id)
}

pub spec fn is_warning_sign(db: State, lesson_id: Str, circumstance_id: Str) -> Bool {
  side_has(db, lesson_id, :contradicts, circumstance_id)
    and not side_lacks(db, lesson_id, :contradicts, circumstance_id)
    and side_lacks(db, lesson_id, :supports, circumstance_id)
    and not side_has(db, lesson_id, :supports, circumstance_id)
}

// Whether the evidence bears out a limit of this kind on the circumstance.
pub spec fn is_borne_out(db: State, lesson_id: Str, circumstance_id: Str, kind: LimitKind) -> Bool {
  match kind {
    :ordinary => is_clean_divider(db, lesson_id, circumstance_id)
    :exclusion => is_warning_sign(db, lesson_id, circumstance_id)
  }
}

// Whether some project on this side of the lesson has the circumstance.
spec fn side_has(db: State, lesson_id: Str, stance: Stance, circumstance_id: Str) -> Bool {
  any id: Text {
    is_cited(db, lesson_id, stance, id)
      and db.projects.row(id) is some(project)
      and project.facts.circumstance_ids.has(circumstance_id)
  }
}

// Whether some project on this side doesn't.
spec fn side_lacks(db: State, lesson_id: Str, stance: Stance, circumstance_id: Str) -> Bool {
  any id: Text {
    is_cited(db, lesson_id, stance, id)
      and db.projects.row(id) is some(project)
      and not project.facts.circumstance_ids.has(circumstance_id)
  }
}

pub spec fn is_cited(db: State, lesson_id: Str, stance: Stance, project_id: Str) -> Bool {
  any id: Text {
    db.citations.row(id) is some(citation)
      and citation.lesson_id == lesson_id
      and citation.finding.stance == stance
      and citation.project_id == project_id
  }
}

// There's a row for each circumstance that isn't retired, in its own words, and it's called clean
// or a warning sign just when it is one.
pub spec fn is_true_comparison(db: State, lesson_id: Str, compared: [Comparison]) -> Bool {
  has_each = every id: Text {
    compared.any(row => row.circumstance_id == id)
      == (db.circumstances.row(id)?.is_retired == false)
  }

  has_each and every row in compared {
    (row.verdict is :clean) == is_clean_divider(db, lesson_id, row.circumstance_id)
      and (row.verdict is :warning) == is_warning_sign(db, lesson_id, row.circumstance_id)
      and db.circumstances.row(row.circumstance_id)?.wording.name == row.name
      and db.circumstances.row(row.circumstance_id)?.wording.meaning == row.meaning
  }
}

// These are just the clean dividers that some contrary project hasn't been checked for. For an
// exclusion, they're the warning signs that some supporting project hasn't.
pub spec fn are_unchecked(db: State, lesson_id: Str, kind: LimitKind, names: [Text]) -> Bool {
  lacking = if kind is :exclusion { Stance.supports } else { Stance.contradicts }
  every name: Text {
    names.has(name) == any id: Text {
      db.circumstances.row(id) is some(circumstance)
        and circumstance.wording.name == name
        and not circumstance.is_retired
        and is_borne_out(db, lesson_id, id, kind)
        and side_predates(db, lesson_id, lacking, circumstance.offered_since)
    }
  }
}

// Whether some project on this side was last saved before then.
spec fn side_predates(db: State, lesson_id: Str, stance: Stance, moment: Moment) -> Bool {
  any id: Text {
    is_cited(db, lesson_id, stance, id)
      and db.projects.row(id) is some(project)
      and project.saved_at < moment
  }
}

// ## The search

// Compares the two sides on each circumstance that isn't retired. A retired one is left out because
// newer projects can't tick it, so it could seem to divide when it doesn't.
pub fn compare(db: State, lesson_id: Str) -> List<Comparison> {
  claim is_true_comparison(db, lesson_id, result)

  supporting = cited_projects(db, lesson_id, :supports)
  contrary = cited_projects(db, lesson_id, :contradicts)
  prove every id: Text {
    divides(id, supporting, contrary) == is_clean_divider(db, lesson_id, id)
      and divides(id, contrary, supporting) == is_warning_sign(db, lesson_id, id)
  }

  offered(db).map(((id, saved)) => compare_on(id, saved, supporting, contrary))
}

pub table verdict_for(kind: LimitKind) -> Verdict {
  :ordinary  => :clean
  :exclusion => :warning
}

pub fn bears_out(db: State, lesson_id: Str, circumstance_id: Str, kind: LimitKind) -> Bool {
  claim result == is_borne_out(db, lesson_id, circumstance_id, kind)

  supporting = cited_projects(db, lesson_id, :supports)
  contrary = cited_projects(db, lesson_id, :contradicts)
  judge(circumstance_id, supporting, contrary) == verdict_for(kind)
}

// The clean dividers, or for an exclusion the warning signs, that aren't retired.
pub fn borne_out_ids(db: State, lesson_id: Str, kind: LimitKind) -> List<Text> {
  claim every id: Text {
    result.has(id)
      == (db.circumstances.row(id)?.is_retired == false and is_borne_out(db, lesson_id, id, kind))
  }

  supporting = cited_projects(db, lesson_id, :supports)
  contrary = cited_projects(db, lesson_id, :contradicts)
  offered(db).map(it => it.0).filter(id => judge(id, supporting, contrary) == verdict_for(kind))
}

pub fn unchecked_names(db: State, lesson_id: Str, kind: LimitKind) -> List<Text> {
  claim are_unchecked(db, lesson_id, kind, result)

  supporting = cited_projects(db, lesson_id, :supports)
  contrary = cited_projects(db, lesson_id, :contradicts)
  lacking = if kind is :exclusion { supporting } else { contrary }
  offered(db)
    .filter(((_, saved)) => lacking.any(it => predates(it, saved)))
    .filter(((id, _)) => judge(id, supporting, contrary) == verdict_for(kind))
    .map(((_, saved)) => Text(saved.wording.name))
}

fn offered(db: State) -> List<(Text, Circumstance)> {
  claim every entry in result { db.circumstances.row(entry.0) == entry.1 }
  claim every id: Text {
    result.any(entry => entry.0 == id) == (db.circumstances.row(id)?.is_retired == false)
  }

  db.circumstances.all().to_list().filter(((_, saved)) => not saved.is_retired)
}

// Each project comes once, however many people have cited it.
fn cited_projects(db: State, lesson_id: Str, stance: Stance) -> List<Project> {
  claim every id: Text {
    result.any(it => it.has(id)) == side_has(db, lesson_id, stance, id)
  }

  claim every id: Text {
    result.any(it => not it.has(id)) == side_lacks(db, lesson_id, stance, id)
  }

  claim every moment: Moment {
    result.any(it => it.saved_at < moment) == side_predates(db, lesson_id, stance, moment)
  }

  ids = cited_ids(db, lesson_id, stance)
  ids.map(id => db.projects.get(id) else panic("a cited project isn't deleted"))
}

pub fn cited_ids(db: State, lesson_id: Str, stance: Stance) -> List<Text> {
  claim every id: Text { result.has(id) == is_cited(db, lesson_id, stance, id) }
  claim result.all_distinct(id => id)

  distinct(citations_on(db, lesson_id, stance).map(((_, citation)) => citation.project_id))
}

// Each citation comes with its id.
pub fn citations_on(db: State, lesson_id: Str, stance: Stance) -> List<(Text, Citation)> {
  claim every entry in result {
    db.citations.row(entry.0) == entry.1
      and entry.1.lesson_id == lesson_id
      and entry.1.finding.stance == stance
  }

  claim every id: Text {
    if db.citations.row(id) is some(citation)
        and citation.lesson_id == lesson_id
        and citation.finding.stance == stance {
      result.has((id, citation))
    }
  }

  citations = db.citations.all_with_key(it => it.lesson, lesson_id).to_list()
  prove every id: Text {
    if db.citations.row(id) is some(citation) and citation.lesson_id == lesson_id {
      citations.has((id, citation))
    }
  }

  prove every entry in citations {
    db.citations.row(entry.0) == entry.1 and entry.1.lesson_id == lesson_id
  }

  citations.filter(((_, citation)) => citation.finding.stance == stance)
}

// The same definitions for two lists of projects, which is a step in the proof.
spec fn divides(id: Str, having: [Project], lacking: [Project]) -> Bool {
  having.any(it => it.has(id))
    and not having.any(it => not it.has(id))
    and lacking.any(it => not it.has(id))
    and not lacking.any(it => it.has(id))
}

fn compare_on(
  id: Str,
  circumstance: Circumstance,
  supporting: [Project],
  contrary: [Project],
) -> Comparison {
  verdict = judge(id, supporting, contrary)
  lacking = if verdict is :warning { supporting } else { contrary }
  unchecked = lacking.filter(project => predates(project, circumstance))
  Comparison {
    circumstance_id: id,
    name: circumstance.wording.name,
    meaning: circumstance.wording.meaning,
    verdict,
    supporting: marks(supporting, id),
    contrary: marks(contrary, id),
    unchecked: unchecked.map(project => Text(project.facts.name)),
  }
}

fn predates(project: Project, circumstance: Circumstance) -> Bool {
  project.saved_at < circumstance.offered_since
}

fn marks(projects: [Project], circumstance_id: Str) -> List<Mark> {
  projects.map(project => Mark {
    project_name: project.facts.name,
    has_it: project.has(circumstance_id),
  })
}

fn judge(id: Str, supporting: [Project], contrary: [Project]) -> Verdict {
  claim (result is :clean) == divides(id, supporting, contrary)
  claim (result is :warning) == divides(id, contrary, supporting)

  if supporting.is_empty() or contrary.is_empty() { return :mixed }
  if supporting.all(it => it.has(id)) and not contrary.any(it => it.has(id)) { return :clean }
  if contrary.all(it => it.has(id)) and not supporting.any(it => it.has(id)) { return :warning }

  // With very few projects almost anything is one away, so the rest of that side has to agree.
  match (supporting.count(it => not it.has(id)), contrary.count(it => it.has(id))) {
    (1, 0) if supporting.size >= 3 => :near
    (0, 1) if contrary.size >= 2 => :near
    else => :mixed
  }
}

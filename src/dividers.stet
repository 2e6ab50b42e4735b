// Finds the circumstances that separate a lesson's supporting projects from its contrary ones.
import fields
import ./lists { distinct }
import ./rows { Circumstance, Citation, LimitKind, Project, Stance }
import ./state { State }

// These are in the order that they're shown.
pub type Verdict =
  | clean    // Every supporting project has it, and no contrary one does.
  | warning  // The reverse: every contrary project has it, and no supporting one does.
  | near     // It would be clean but for one project.
  | mixed    // Anything else, including when a side is empty.

// Whether one project has one circumstance.
pub data Mark { project_name: Text, has_it: Bool }

pub data Comparison {
  key circumstance_id: Text,
  name: Text,
  meaning: Text,
  supporting: List<Mark>,
  contrary: List<Mark>,
  verdict: Verdict,
  // The projects that were last saved before it could be ticked, and so may only seem to lack it.
  // They're supporting ones for a warning sign, and otherwise contrary ones.
  unchecked: List<Text>,
}

pub Comparison is fields.Fields

// A circumstance that divides a lesson's two sides, with the kind of limit that it bears out. So
// it's a clean divider if that's ordinary, and a warning sign if that's an exclusion.
pub data Sign { circumstance_id: Text, name: Text, kind: LimitKind, is_unchecked: Bool }

// ## The brief's definition
// This is written in terms of the saved rows, and shares nothing with the code below.

pub spec fn is_clean_divider(db: State, lesson_id: Str, circumstance_id: Str) -> Bool {
  side_has(db, lesson_id, :supports, circumstance_id)
    and not side_lacks(db, lesson_id, :supports, circumstance_id)
    and side_lacks(db, lesson_id, :contradicts, circumstance_id)
    and not side_has(db, lesson_id, :contradicts, circumstance_id)
}

pub spec fn is_warning_sign(db: State, lesson_id: Str, circumstance_id: Str) -> Bool {
  side_has(db, lesson_id, :contradicts, circumstance_id)
    and not side_lacks(db, lesson_id, :contradicts, circumstance_id)
    and side_lacks(db, lesson_id, :supports, circumstance_id)
    and not side_has(db, lesson_id, :supports, circumstance_id)
}

// Whether the evidence bears out a limit of this kind on the circumstance.
pub spec fn is_borne_out(db: State, lesson_id: Str, circumstance_id: Str, kind: LimitKind) -> Bool {
  match kind {
    :ordinary => is_clean_divider(db, lesson_id, circumstance_id)
    :exclusion => is_warning_sign(db, lesson_id, circumstance_id)
  }
}

// Whether some project on this side of the lesson has the circumstance.
spec fn side_has(db: State, lesson_id: Str, stance: Stance, circumstance_id: Str) -> Bool {
  any id: Text {
    is_cited(db, lesson_id, stance, id)
      and db.projects.row(id) is some(project)
      and project.facts.circumstance_ids.has(circumstance_id)
  }
}

// Whether some project on this side doesn't.
spec fn side_lacks(db: State, lesson_id: Str, stance: Stance, circumstance_id: Str) -> Bool {
  any id: Text {
    is_cited(db, lesson_id, stance, id)
      and db.projects.row(id) is some(project)
      and not project.facts.circumstance_ids.has(circumstance_id)
  }
}

pub spec fn is_cited(db: State, lesson_id: Str, stance: Stance, project_id: Str) -> Bool {
  any id: Text {
    db.citations.row(id) is some(citation)
      and citation.lesson_id == lesson_id
      and citation.finding.stance == stance
      and citation.project_id == project_id
  }
}

// There's a row for each circumstance that isn't retired, in its own words, and it's called clean
// or a warning sign just when it is one.
pub spec fn is_true_comparison(db: State, lesson_id: Str, compared: [Comparison]) -> Bool {
  has_each = every id: Text {
    compared.any(row => row.circumstance_id == id)
      == (db.circumstances.row(id)?.is_retired == false)
  }

  has_each and every row in compared {
    (row.verdict is :clean) == is_clean_divider(db, lesson_id, row.circumstance_id)
      and (row.verdict is :warning) == is_warning_sign(db, lesson_id, row.circumstance_id)
      and db.circumstances.row(row.circumstance_id)?.wording.name == row.name
      and db.circumstances.row(row.circumstance_id)?.wording.meaning == row.meaning
  }
}

// These are just the clean dividers that some contrary project hasn't been checked for. For an
// exclusion, they're the warning signs that some supporting project hasn't.
pub spec fn are_unchecked(db: State, lesson_id: Str, kind: LimitKind, names: [Text]) -> Bool {
  lacking = if kind is :exclusion { Stance.supports } else { Stance.contradicts }
  every name: Text {
    names.has(name) == any id: Text {
      db.circumstances.row(id) is some(circumstance)
        and circumstance.wording.name == name
        and not circumstance.is_retired
        and is_borne_out(db, lesson_id, id, kind)
        and side_predates(db, lesson_id, lacking, circumstance.offered_since)
    }
  }
}

// There's a sign for each clean divider and each warning sign that isn't retired, and no other.
pub spec fn are_true_signs(db: State, lesson_id: Str, signs: [Sign]) -> Bool {
  has_each = every id: Text {
    every kind: LimitKind {
      signs.any(it => it.circumstance_id == id and it.kind == kind)
        == (db.circumstances.row(id)?.is_retired == false and is_borne_out(db, lesson_id, id, kind))
    }
  }

  has_each and every sign in signs {
    lacking = if sign.kind is :exclusion { Stance.supports } else { Stance.contradicts }
    db.circumstances.row(sign.circumstance_id) is some(circumstance)
      and circumstance.wording.name == sign.name
      and sign.is_unchecked == side_predates(db, lesson_id, lacking, circumstance.offered_since)
  }
}

// Whether some project on this side was last saved before then.
spec fn side_predates(db: State, lesson_id: Str, stance: Stance, moment: Moment) -> Bool {
  any id: Text {
    is_cited(db, lesson_id, stance, id)
      and db.projects.row(id) is some(project)
      and project.saved_at < moment
  }
}

// ## The search

// Compares the two sides on each circumstance that's offered.
pub fn compare(db: State, lesson_id: Str) -> List<Comparison> {
  claim is_true_comparison(db, lesson_id, result)

  sides = sides_of(db, lesson_id)
  prove every id: Text {
    divides(id, sides.supporting, sides.contrary) == is_clean_divider(db, lesson_id, id)
      and divides(id, sides.contrary, sides.supporting) == is_warning_sign(db, lesson_id, id)
  }

  offered(db).map(((id, saved)) => sides.compare_on(id, saved))
}

// Gives just the circumstances that divide the two sides, without a mark for each project.
pub fn signs_of(db: State, lesson_id: Str) -> List<Sign> {
  claim are_true_signs(db, lesson_id, result)

  sides = sides_of(db, lesson_id)
  offered(db).filter_map(((id, saved)) => sides.sign_on(id, saved))
}

pub fn bears_out(db: State, lesson_id: Str, circumstance_id: Str, kind: LimitKind) -> Bool {
  claim result == is_borne_out(db, lesson_id, circumstance_id, kind)

  sides_of(db, lesson_id).judge(circumstance_id).limit_kind() == kind
}

pub fn unchecked_names(db: State, lesson_id: Str, signs: [Sign], kind: LimitKind) -> List<Text> {
  proved require are_true_signs(db, lesson_id, signs)
  claim are_unchecked(db, lesson_id, kind, result)

  signs.filter(it => it.kind == kind and it.is_unchecked).map(it => it.name)
}

// A retired circumstance is left out because newer projects can't tick it, so it could seem to
// divide when it doesn't.
fn offered(db: State) -> List<(Text, Circumstance)> {
  claim every entry in result { db.circumstances.row(entry.0) == entry.1 }
  claim every id: Text {
    result.any(entry => entry.0 == id) == (db.circumstances.row(id)?.is_retired == false)
  }

  db.circumstances.all().to_list().filter(((_, saved)) => not saved.is_retired)
}

fn sides_of(db: State, lesson_id: Str) -> Sides {
  Sides {
    supporting: cited_projects(db, lesson_id, :supports),
    contrary: cited_projects(db, lesson_id, :contradicts),
  }
}

// Each project comes once, however many people have cited it.
fn cited_projects(db: State, lesson_id: Str, stance: Stance) -> List<Project> {
  claim every id: Text {
    result.any(it => it.has(id)) == side_has(db, lesson_id, stance, id)
  }

  claim every id: Text {
    result.any(it => not it.has(id)) == side_lacks(db, lesson_id, stance, id)
  }

  claim every moment: Moment {
    result.any(it => it.saved_at < moment) == side_predates(db, lesson_id, stance, moment)
  }

  ids = cited_ids(db, lesson_id, stance)
  ids.map(id => db.projects.get(id) else panic("a cited project isn't deleted"))
}

pub fn cited_ids(db: State, lesson_id: Str, stance: Stance) -> List<Text> {
  claim every id: Text { result.has(id) == is_cited(db, lesson_id, stance, id) }
  claim result.all_distinct(id => id)

  distinct(citations_on(db, lesson_id, stance).map(((_, citation)) => citation.project_id))
}

// Each citation comes with its id.
pub fn citations_on(db: State, lesson_id: Str, stance: Stance) -> List<(Text, Citation)> {
  claim every entry in result {
    db.citations.row(entry.0) == entry.1
      and entry.1.lesson_id == lesson_id
      and entry.1.finding.stance == stance
  }

  claim every id: Text {
    if db.citations.row(id) is some(citation)
        and citation.lesson_id == lesson_id
        and citation.finding.stance == stance {
      result.has((id, citation))
    }
  }

  citations = db.citations.all_with_key(it => it.lesson, lesson_id).to_list()
  prove every id: Text {
    if db.citations.row(id) is some(citation) and citation.lesson_id == lesson_id {
      citations.has((id, citation))
    }
  }

  prove every entry in citations {
    db.citations.row(entry.0) == entry.1 and entry.1.lesson_id == lesson_id
  }

  citations.filter(((_, citation)) => citation.finding.stance == stance)
}

// ## Judging one circumstance

data Sides { supporting: List<Project>, contrary: List<Project> }

// The same definitions for two lists of projects, which is a step in the proof.
spec fn divides(id: Str, having: [Project], lacking: [Project]) -> Bool {
  having.any(it => it.has(id))
    and not having.any(it => not it.has(id))
    and lacking.any(it => not it.has(id))
    and not lacking.any(it => it.has(id))
}

fn Sides.judge(self, id: Str) -> Verdict {
  claim (result is :clean) == divides(id, @supporting, @contrary)
  claim (result is :warning) == divides(id, @contrary, @supporting)

  if @supporting.is_empty() or @contrary.is_empty() { return :mixed }
  if @supporting.all(it => it.has(id)) and not @contrary.any(it => it.has(id)) { return :clean }
  if @contrary.all(it => it.has(id)) and not @supporting.any(it => it.has(id)) { return :warning }

  // With very few projects almost anything is one away, so the rest of that side has to agree.
  match (@supporting.count(it => not it.has(id)), @contrary.count(it => it.has(id))) {
    (1, 0) if @supporting.size >= 3 => :near
    (0, 1) if @contrary.size >= 2 => :near
    else => :mixed
  }
}

// The kind of limit that the verdict bears out, if any.
table Verdict.limit_kind(self) -> LimitKind? {
  :clean   => :ordinary
  :warning => :exclusion
  else     => none
}

// A verdict rests on one side's lacking the circumstance. These are the names of the projects there
// that may only seem to, since they were last saved before it could be ticked.
fn Sides.unchecked(self, verdict: Verdict, circumstance: Circumstance) -> List<Text> {
  lacking = if verdict is :warning { @supporting } else { @contrary }
  lacking.filter(it => it.saved_at < circumstance.offered_since).map(it => Text(it.facts.name))
}

// Returns none if the circumstance doesn't divide the sides.
fn Sides.sign_on(self, id: Str, circumstance: Circumstance) -> Sign? {
  claim if result is some(sign) {
    lacking = if sign.kind is :exclusion { @supporting } else { @contrary }
    sign.is_unchecked == lacking.any(it => it.saved_at < circumstance.offered_since)
  }

  verdict = @judge(id)
  kind = try verdict.limit_kind()
  is_unchecked = not @unchecked(verdict, circumstance).is_empty()
  Sign { circumstance_id: id, name: circumstance.wording.name, kind, is_unchecked }
}

fn Sides.compare_on(self, id: Str, circumstance: Circumstance) -> Comparison {
  verdict = @judge(id)
  Comparison {
    circumstance_id: id,
    name: circumstance.wording.name,
    meaning: circumstance.wording.meaning,
    verdict,
    supporting: marks(@supporting, id),
    contrary: marks(@contrary, id),
    unchecked: @unchecked(verdict, circumstance),
  }
}

fn marks(projects: [Project], circumstance_id: Str) -> List<Mark> {
  projects.map(project => Mark {
    project_name: project.facts.name,
    has_it: project.has(circumstance_id),
  })
}

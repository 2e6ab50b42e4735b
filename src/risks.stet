// Finds the reasons why a lesson is a risk to a plan.
import unicode
import ../share/sectors { Sector }
import ../share/wordings { Definition }
import ./circumstances
import ./dividers { Sign }
import ./in_view { is_in_view }
import ./lists { distinct }
import ./rows { LimitKind }
import ./state { State }

// The plan has this circumstance, or else lacks it. `is_limit` says that this breaks a limit.
pub data Reason { circumstance: Definition, is_ticked: Bool, is_limit: Bool }

// ## What a risk is
// These are written in terms of the saved rows. They don't mention which projects match.

pub spec fn is_risk(db: State, ticks: [Text], sector: Sector?, lesson_id: Str) -> Bool {
  is_in_view(db, lesson_id, sector) and any id: Text { is_reason(db, ticks, lesson_id, id) }
}

pub spec fn is_reason(db: State, ticks: [Text], lesson_id: Str, id: Str) -> Bool {
  not ticks.is_empty()
    and (breaks_limit(db, ticks, lesson_id, id) or warns_of(db, lesson_id, id, ticks.has(id)))
}

pub spec fn breaks_limit(db: State, ticks: [Text], lesson_id: Str, id: Str) -> Bool {
  db.limits.row((lesson_id, id)) is some(limit) and ticks.has(id) == (limit.kind is :exclusion)
}

// Whether the evidence alone warns against having the circumstance, or else against lacking it.
spec fn warns_of(db: State, lesson_id: Str, id: Str, is_ticked: Bool) -> Bool {
  db.circumstances.row(id)?.is_retired == false
    and dividers.cited_ids(db, lesson_id, :supports).size >= 2
    and dividers.cited_ids(db, lesson_id, :contradicts).size >= 2
    and if is_ticked {
      dividers.is_warning_sign(db, lesson_id, id)
    } else {
      dividers.is_clean_divider(db, lesson_id, id)
    }
}

// Each reason is given once, in its present words, and no other is.
pub spec fn are_true_reasons(db: State, ticks: [Text], lesson_id: Str, given: [Reason]) -> Bool {
  has_each = every id: Text {
    given.any(it => it.circumstance.id == id) == is_reason(db, ticks, lesson_id, id)
  }

  has_each and given.all_distinct(it => it.circumstance.id) and every reason in given {
    circumstances.is_current(db, reason.circumstance)
      and reason.is_ticked == ticks.has(reason.circumstance.id)
      and reason.is_limit == breaks_limit(db, ticks, lesson_id, reason.circumstance.id)
  }
}

// ## The search

pub spec fn are_firm_signs(db: State, lesson_id: Str, signs: [Sign]) -> Bool {
  every id: Text {
    signs.any(it => it.circumstance_id == id and it.kind is :ordinary)
        == warns_of(db, lesson_id, id, false)
      and signs.any(it => it.circumstance_id == id and it.kind is :exclusion)
        == warns_of(db, lesson_id, id, true)
  }
}

const min_projects_a_side = 2

// The signs that rest on enough projects to make a risk without being limits. They're the same for
// every plan, so several can share them.
pub fn firm_signs(db: State, lesson_id: Str) -> List<Sign> {
  claim are_firm_signs(db, lesson_id, result)

  supporting = dividers.cited_ids(db, lesson_id, :supports).size
  contrary = dividers.cited_ids(db, lesson_id, :contradicts).size
  if min(supporting, contrary) < min_projects_a_side { return [] }
  dividers.signs_of(db, lesson_id)
}

// Returns none if the lesson isn't a risk to such a plan.
pub fn reasons_if_risk(
  db: State,
  ticks: [Text],
  sector: Sector?,
  lesson_id: Str,
  signs: [Sign],
) -> List<Reason>? {
  proved require are_firm_signs(db, lesson_id, signs)
  claim (result is not none) == is_risk(db, ticks, sector, lesson_id)
  claim if result is some(found) { are_true_reasons(db, ticks, lesson_id, found) }

  found = reasons(db, ticks, lesson_id, signs)
  if found.is_empty() or not in_view.has(db, lesson_id, sector) { none } else { found }
}

// In alphabetical order.
fn reasons(db: State, ticks: [Text], lesson_id: Str, signs: [Sign]) -> List<Reason> {
  proved require are_firm_signs(db, lesson_id, signs)
  claim are_true_reasons(db, ticks, lesson_id, result)

  if ticks.is_empty() { return [] }
  broken = broken_limit_ids(db, ticks, lesson_id)
  warned = signs
    .filter(it => goes_against(ticks, it.circumstance_id, it.kind))
    .map(it => it.circumstance_id)
  found = distinct(broken + warned).map(id => Reason {
    circumstance: circumstances.definition(db, id) else panic("one that's in use isn't deleted"),
    is_ticked: ticks.has(id),
    is_limit: broken.has(id),
  })

  found.sorted_by(it => unicode.name_key(it.circumstance.name))
}

pub fn broken_limit_ids(db: State, ticks: [Text], lesson_id: Str) -> List<Text> {
  claim every id: Text { result.has(id) == breaks_limit(db, ticks, lesson_id, id) }

  broken = db.limits_on(lesson_id).filter(((id, limit)) => goes_against(ticks, id, limit.kind))
  broken.map(it => it.0)
}

// Whether a plan is on the wrong side of a limit or a sign of this kind.
fn goes_against(ticks: [Text], circumstance_id: Str, kind: LimitKind) -> Bool {
  match kind {
    :ordinary => not ticks.has(circumstance_id)
    :exclusion => ticks.has(circumstance_id)
  }
}

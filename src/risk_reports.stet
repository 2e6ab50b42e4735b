// Gathers all that's shown of a plan's risks, on the planner's screen and on a risk sheet.
import unicode
import ../share/sectors { PlanSector }
import ./access { Actor }
import ./advice { Advice, advise, is_true_advice }
import ./basis
import ./dividers
import ./evidence { Case }
import ./in_view
import ./matching { Question }
import ./risks { Reason, is_risk }
import ./rows { Basis }
import ./state { State }

pub data Risk {
  advice: Advice,
  reasons: List<Reason>,
  contrary: List<Case>,        // all of them, whether or not they match
  supporting_ids: List<Text>,  // to count them, and to tell that a contrary project is disputed
  basis: Basis,                // An answer to this risk sends it back.
}

// ## What a planner is owed
// These are written in terms of the saved rows, and apart from the search below.

spec fn is_true_risk(db: State, question: Question, sector: PlanSector?, risk: Risk) -> Bool {
  is_true_advice(db, question, risk.advice)
    and risks.are_true_reasons(db, question.ticks, risk.advice.lesson.id, risk.reasons)
    and evidence.is_whole_side(db, risk.advice.lesson.id, :contradicts, risk.contrary)
    and risk.supporting_ids == dividers.cited_ids(db, risk.advice.lesson.id, :supports)
    and basis.present(db, question.ticks, sector, risk.advice.lesson.id) == risk.basis
}

// Every risk is there and nothing else is, whatever the likeness.
pub spec fn are_true_risks(
  db: State,
  question: Question,
  sector: PlanSector?,
  sent: [Risk],
) -> Bool {
  has_each = every id: Text {
    sent.any(it => it.advice.lesson.id == id) == is_risk(db, question.ticks, sector, id)
  }

  has_each and every risk in sent { is_true_risk(db, question, sector, risk) }
}

// ## The search

// Those with the most contrary projects come first, and ties go alphabetically by claim.
pub fn find_risks(db: State, actor: Actor, question: Question, sector: PlanSector?) -> List<Risk> {
  claim if db.is_valid() { succeeds }
  claim if succeeds { are_true_risks(db, question, sector, result) }

  lesson_ids = in_view.lesson_ids(db, sector)
  var found = List<Risk>()
  for done, lesson_id in lesson_ids {
    invariant every risk in found { is_true_risk(db, question, sector, risk) }
    invariant every id: Text {
      found.any(it => it.advice.lesson.id == id)
        == (lesson_ids[..done].has(id) and is_risk(db, question.ticks, sector, id))
    }

    if risk_in(db, actor, question, sector, lesson_id) is some(risk) { found.push(risk) }
  }

  found.sort_by(it => (-it.contrary.size, unicode.name_key(it.advice.lesson.statement.claim)))
  found
}

pub fn risk_in(
  db: State,
  actor: Actor,
  question: Question,
  sector: PlanSector?,
  lesson_id: Str,
) -> Risk? {
  claim if db.is_valid() { succeeds }
  claim if succeeds {
    (result is not none) == is_risk(db, question.ticks, sector, lesson_id)
  }

  claim if succeeds and result is some(risk) {
    risk.advice.lesson.id == lesson_id and is_true_risk(db, question, sector, risk)
  }

  signs = risks.firm_signs(db, lesson_id)
  reasons = try risks.reasons_if_risk(db, question.ticks, sector, lesson_id, signs)
  Risk {
    basis: basis.from_reasons(db, lesson_id, reasons),
    advice: advise(db, actor, question, lesson_id),
    reasons,
    contrary: evidence.side(db, actor, lesson_id, :contradicts),
    supporting_ids: dividers.cited_ids(db, lesson_id, :supports),
  }
}

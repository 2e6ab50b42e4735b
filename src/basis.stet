// Works out what an answer rests on: a risk's claim, its reasons and its contrary citations.
import codec
import json
import sha256 { sha256 }
import ../share/sectors { Sector }
import ../share/wordings { Definition }
import ./dividers { Sign }
import ./risks { Reason }
import ./rows { Basis }
import ./state { State }

// Returns none if the lesson isn't a risk to such a plan.
pub fn present(db: State, ticks: [Text], sector: Sector?, lesson_id: Str) -> Basis? {
  claim (result is not none) == risks.is_risk(db, ticks, sector, lesson_id)
  claim if result is some(found) { db.lessons.row(lesson_id)?.statement.claim == found.claim }

  study(db, lesson_id).basis_for(db, ticks, sector)
}

// The same, for a risk whose reasons have already been found.
pub fn from_reasons(db: State, lesson_id: Str, reasons: [Reason]) -> Basis {
  proved require db.lessons.row(lesson_id) is not none

  assemble(db, lesson_id, reasons, digest_citations(db, lesson_id))
}

// The costly part, which is the same for every plan.
pub data Study { lesson_id: Text, signs: List<Sign>, citations_digest: Text }

pub spec fn covers_the_book(db: State, studies: [Study]) -> Bool {
  every id: Text {
    studies.any(it => it.lesson_id == id) == (db.lessons.row(id) is not none)
  }
}

pub fn study_all(db: State) -> List<Study> {
  claim covers_the_book(db, result)

  db.lessons.all().keys().map(id => study(db, id))
}

fn study(db: State, lesson_id: Str) -> Study {
  Study {
    lesson_id,
    signs: risks.firm_signs(db, lesson_id),
    citations_digest: digest_citations(db, lesson_id),
  }
}

pub fn Study.basis_for(self, db: State, ticks: [Text], sector: Sector?) -> Basis? {
  proved require risks.are_firm_signs(db, @lesson_id, @signs)
  claim (result is not none) == risks.is_risk(db, ticks, sector, @lesson_id)

  reasons = try risks.reasons_if_risk(db, ticks, sector, @lesson_id, @signs)
  assemble(db, @lesson_id, reasons, @citations_digest)
}

fn assemble(db: State, lesson_id: Str, reasons: [Reason], citations_digest: Str) -> Basis {
  proved require db.lessons.row(lesson_id) is not none

  lesson = db.lessons.get(lesson_id) else panic("a risk's lesson is in the book")
  Basis { claim: lesson.statement.claim, reasons_digest: digest_reasons(reasons), citations_digest }
}

// A reason is the same one whether or not it's a limit.
fn digest_reasons(reasons: [Reason]) -> Text {
  parts = reasons.map(it => (it.circumstance.name, it.circumstance.meaning, it.is_ticked))
  digest(json.encode(parts))
}

fn digest_citations(db: State, lesson_id: Str) -> Text {
  digest(json.encode(contrary_citations(db, lesson_id)))
}

// Each is its project's id and its note. They're sorted, so that it makes no difference if one is
// withdrawn and then entered again in the same words.
fn contrary_citations(db: State, lesson_id: Str) -> List<(Text, Text)> {
  claim every cited: (Text, Text) {
    result.has(cited) == any id: Text {
      db.citations.row(id) is some(citation)
        and citation.lesson_id == lesson_id
        and citation.finding.stance is :contradicts
        and citation.project_id == cited.0
        and citation.finding.note == cited.1
    }
  }

  citations = dividers.citations_on(db, lesson_id, :contradicts)
  citations.map(((_, it)) => (it.project_id, Text(it.finding.note))).sorted()
}

fn digest(text: Str) -> Text { codec.hex(sha256(text)) }

// Digests are saved, so a new way of working them out would make every answer need another look.
test "a digest stays the same from build to build" {
  rural = Definition { id: "1", name: "Rural", meaning: "" }
  expect digest_reasons([Reason { circumstance: rural, is_ticked: true, is_limit: false }])
    == "146f05a5d8e9149fff2e686690143eb4abf2a3079aae66ab237153225acfeb1f"
}

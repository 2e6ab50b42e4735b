// What people do in a scene. Each reads what the page would have shown, and then makes its call.
import calls { Edit, Seen }
import server/scenarios { TestClient }
import ../../share/wordings { Definition, Wording }
import ../answers { Answer }
import ../circumstances { Circumstance, SeenList }
import ../citations { Citation, CitedClaim, SeenProject }
import ../lessons
import ../limits
import ../projects
import ../rows { AnswerText, Basis, Facts, Finding, LimitKind, Stance, Statement }

// ## Circumstances

pub fn add_circumstance(editor: TestClient, name: Str) -> Text {
  editor.send(Server.circumstances.add(Wording { name, meaning: "", theme: :setting }))
}

fn listed_circumstance(reader: TestClient, id: Str) -> Circumstance {
  reader.send(Server.circumstances.list()).first_where(it => it.id == id) else panic("not listed")
}

pub fn seen_words(reader: TestClient, id: Str) -> Seen<Definition> {
  Seen.of(listed_circumstance(reader, id).wording.definition(id))
}

pub fn reword_circumstance(editor: TestClient, id: Str, reworded: fn(Wording) -> Wording) {
  seen = listed_circumstance(editor, id).wording
  _ = editor.send(Server.circumstances.reword(id, Edit.of(seen, reworded(seen))))
}

pub fn delete_circumstance(editor: TestClient, id: Str) {
  editor.send(Server.circumstances.delete(Seen.of(listed_circumstance(editor, id))))
}

// ## Projects

pub fn facts_of(name: Str, circumstance_ids: List<Text>, year: Int = 2020) -> Facts {
  Facts {
    name,
    country: "Malawi",
    sector: :water,
    finished_in: year,
    summary: "",
    circumstance_ids,
  }
}

pub fn seen_list(person: TestClient) -> SeenList {
  Seen.of(person.send(Server.circumstances.list()))
}

pub fn record_facts(evaluator: TestClient, facts: Facts) -> Text {
  evaluator.send(Server.projects.record(seen_list(evaluator), facts))
}

pub fn record_project(evaluator: TestClient, name: Str, circumstance_ids: List<Text> = []) -> Text {
  record_facts(evaluator, facts_of(name, circumstance_ids))
}

pub fn correct_project(person: TestClient, id: Str, corrected: fn(Facts) -> Facts) {
  seen = person.send(Server.projects.one(id)).project.facts
  _ = person.send(Server.projects.correct(seen_list(person), id, Edit.of(seen, corrected(seen))))
}

pub fn set_circumstances(person: TestClient, id: Str, circumstance_ids: List<Text>) {
  correct_project(person, id, it => Facts { ..it, circumstance_ids })
}

pub fn delete_project(person: TestClient, id: Str) {
  person.send(Server.projects.delete(Seen.of(person.send(Server.projects.one(id)).project)))
}

// ## Lessons

pub fn write_lesson(author: TestClient, text: Str) -> Text {
  author.send(Server.lessons.write(Statement { claim: text, sector: :water, reasoning: "" }))
}

pub fn reword_lesson(person: TestClient, id: Str, text: Str) {
  seen = person.send(Server.lessons.one(id)).lesson.statement
  _ = person.send(Server.lessons.revise(id, Edit.of(seen, Statement { ..seen, claim: text })))
}

pub fn delete_lesson(person: TestClient, id: Str) {
  person.send(Server.lessons.delete(Seen.of(person.send(Server.lessons.one(id)).lesson)))
}

// Returns a lesson that only its author has cited, and its clean divider.
pub fn write_divided_lesson(author: TestClient, editor: TestClient) -> (Text, Text) {
  (fees, local) = (write_lesson(author, "Fees help"), add_circumstance(editor, "Locally run"))
  _ = cite_project(author, fees, record_project(author, "Wells", [local]), :supports)
  _ = cite_project(author, fees, record_project(author, "Pumps"), :contradicts)
  (fees, local)
}

// ## Citations

pub fn cite_project(
  evaluator: TestClient,
  lesson_id: Str,
  project_id: Str,
  stance: Stance,
  note: Str = "See the report.",
) -> Citation {
  statement = evaluator.send(Server.lessons.one(lesson_id)).lesson.statement
  (seen, finding) =
    (Seen.of(CitedClaim { lesson_id, claim: statement.claim }), Finding { stance, note })
  citing = Server.citations.cite(seen, look_at(evaluator, project_id), finding, project_id)
  Citation { id: evaluator.send(citing), finding }
}

pub fn look_at(reader: TestClient, project_id: Str) -> SeenProject {
  Seen.of(reader.send(Server.projects.profile(project_id)))
}

pub fn change_stance(person: TestClient, citation: Citation, project_id: Str, stance: Stance) {
  change = Edit.of(citation.finding, Finding { ..citation.finding, stance })
  _ = person.send(Server.citations.revise(look_at(person, project_id), citation.id, change))
}

pub fn withdraw_citation(person: TestClient, citation: Citation) {
  person.send(Server.citations.withdraw(Seen.of(citation)))
}

// Returns the names of the supporting projects, and of the contrary ones.
pub fn sides(reader: TestClient, lesson_id: Str) -> (Text, Text) {
  found = reader.send(Server.lessons.one(lesson_id)).evidence
  (
    found.supporting.map(it => it.project.name).join(", "),
    found.contrary.map(it => it.project.name).join(", "),
  )
}

// ## Limits

pub fn add_limit(
  editor: TestClient,
  lesson_id: Str,
  circumstance_id: Str,
  kind: LimitKind = :ordinary,
) {
  statement = editor.send(Server.lessons.one(lesson_id)).lesson.statement
  seen = Seen.of(CitedClaim { lesson_id, claim: statement.claim })
  editor.send(Server.limits.add(seen, seen_words(editor, circumstance_id), kind, ""))
}

pub fn lift_first_limit(editor: TestClient, lesson_id: Str) {
  editor.send(Server.limits.lift(Seen.of(editor.send(Server.lessons.one(lesson_id)).limits[0])))
}

// ## Plans and answers

pub fn ticks(definitions: List<Definition>) -> Seen<List<Definition>> { Seen.of(definitions) }

pub fn look_at_risk(planner: TestClient, plan_id: Str, lesson_id: Str) -> Seen<Basis?> {
  Seen.of(planner.send(Server.answers.risk(plan_id, lesson_id)).risk?.basis)
}

pub fn new_answer(text: AnswerText) -> Edit<AnswerText?> { Edit.of(none, some(text)) }

pub fn answer_risk(planner: TestClient, plan_id: Str, lesson_id: Str, text: AnswerText) {
  seen = look_at_risk(planner, plan_id, lesson_id)
  _ = planner.send(Server.answers.save(seen, plan_id, lesson_id, new_answer(text)))
}

pub fn answers_on(planner: TestClient, plan_id: Str) -> List<Answer> {
  planner.send(Server.answers.on_plan(plan_id))?.answers else panic("not their plan")
}

import server/scenarios { TestClient }
import ./account { signed_in }
import ./lessons { delete_lesson }
import ./main { play }
import ./trial_book { TrialBook }

with scenarios

// The risk as the planner's screen would show it for their plan.
pub fn look_at_risk(planner: TestClient, plan_id: Str, lesson_id: Str) -> Seen<Basis?> {
  opened = planner.send(Server.plans.open(plan_id))
  risks = planner.send(Server.planning.briefing(opened.ticked_ids, :most, opened.sector)).risks
  Seen.of(risks.first_where(it => it.advice.lesson.id == lesson_id)?.basis)
}

pub fn new_answer(text: AnswerText) -> Edit<AnswerText?> { Edit.of(none, some(text)) }

pub fn answer_risk(planner: TestClient, plan_id: Str, lesson_id: Str, text: AnswerText) {
  seen = look_at_risk(planner, plan_id, lesson_id)
  _ = planner.send(Server.answers.save(seen, plan_id, lesson_id, new_answer(text)))
}

pub fn answers_on(planner: TestClient, plan_id: Str) -> List<Answer> {
  planner.send(Server.answers.on_plan(plan_id))?.answers else panic("not their plan")
}

test "an answer is to a present risk of one plan, and isn't blank" {
  play(() => {
    book = TrialBook()
    (pat, fees) = (book.pat, book.id("Fees"))
    (plan, other) = (book.save_plan(pat), book.save_plan(pat, name: "A copy"))
    expect answer_risk(pat, plan, book.id("Training"), "Yes.") fails e
      and e.message.contains("isn't a risk")
    blank = Server.answers.save(look_at_risk(pat, plan, fees), plan, fees, Edit.of(none, none))
    expect pat.send(blank) fails e and e.message == "An answer can't be blank."
    seen = look_at_risk(pat, plan, book.id("Stages"))
    expect pat.send(Server.answers.save(seen, plan, fees, new_answer("Yes."))) fails e
      and e.code == "changed_elsewhere"

    answer_risk(pat, plan, fees, "Yes.")
    expect answer_risk(pat, plan, fees, "No.") fails e and e.code == "changed_elsewhere"
    expect pat.send(Server.answers.remove(Seen.of("No."), plan, fees)) fails e
      and e.code == "changed_elsewhere"
    expect answers_on(pat, other).is_empty()
    answer_risk(pat, other, fees, "No.")
    pat.send(Server.plans.delete(other))
    expect answers_on(pat, plan)
      == [Answer { lesson_id: fees, claim: "Fees", text: "Yes.", standing: :current }]
  })
}

test "not even an admin can read, change or remove an answer, and it outlives its lesson" {
  play(() => {
    (book, admin) = (TrialBook(), signed_in("admin"))
    (plan, fees) = (book.save_plan(book.pat), book.id("Fees"))
    answer_risk(book.pat, plan, fees, "Yes.")
    seen = look_at_risk(book.pat, plan, fees)
    expect admin.send(Server.answers.on_plan(plan)) is none
    expect admin.send(
      Server.answers.save(seen, plan, fees, Edit.of(some("Yes."), some("No.")))
    ) fails e and e.kind is :not_found
    expect admin.send(Server.answers.remove(Seen.of("Yes."), plan, fees)) fails e
      and e.kind is :not_found

    for name in ["Wells", "Springs"] { book.withdraw(book.ann, "Fees", name) }
    for name in ["Pumps", "Taps"] { book.withdraw(book.bo, "Fees", name) }
    delete_lesson(book.ann, fees)
    expect answers_on(book.pat, plan)
      == [Answer { lesson_id: fees, claim: "Fees", text: "Yes.", standing: :no_longer_a_risk }]
  })
}

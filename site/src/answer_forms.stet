// A planner's answers, and the dialog in which they write one.
import calls
import editing { Draft }
import widgets/dialog { Dialog }
import ../../src/answers { Answer }
import ../../src/risk_reports { Risk }
import ./advice_card { RiskSummary }
import ./controls { FormButtons, TextBox }

pub fn answer_to(answers: [Answer], lesson_id: Str) -> Answer? {
  answers.first_where(it => it.lesson_id == lesson_id)
}

// The children are its buttons.
pub view AnswerBox(answer: Answer?, children: view()) {
  <div class="answer">
    if answer is some(saved) {
      <p class="eyebrow">"Answer"</p>
      if saved.standing is :needs_another_look {
        <p><span class="badge warning">"Needs another look"</span></p>
      }
      <p class="note">{saved.text}</p>
    } else {
      <p class="muted">"Not answered"</p>
    }
    children()
  </div>
}

pub view RiskAnswer(plan_id: Text, risk: Risk, answer: Answer?, on.write) {
  lesson = risk.advice.lesson
  verb = if answer is none { "Answer" } else { "Edit your answer to" }

  <AnswerBox answer={answer}>
    <div class="row">
      <button class="small" aria-label="{verb} {lesson.statement.claim}" on.click={on.write()}>
        if answer is none { "Answer" } else { "Edit" }
      </button>
      if answer is some(saved) { <RemoveButton plan_id={plan_id} answer={saved}/> }
    </div>
  </AnswerBox>
}

pub view FormerRisks(plan_id: Text, answers: [Answer]) {
  live former = answers.filter(it => it.standing is :no_longer_a_risk)

  if @former.is_empty() { return }
  <h2>"No longer a risk"</h2>
  for answer in @former {
    <div class="card former">
      <h3>{answer.claim}</h3>
      <AnswerBox answer={answer}>
        <div class="row"><RemoveButton plan_id={plan_id} answer={answer}/></div>
      </AnswerBox>
    </div>
  }
}

view RemoveButton(plan_id: Text, answer: Answer) {
  live decision = calls.deciding_on(answer.text)

  <button
    class="ghost small"
    aria-label="Remove your answer to {answer.claim}"
    on.click={
      if await dialog.confirm("Remove this answer?", accept: "Remove it", is_destructive: true) {
        await Server.answers.remove(@decision.seen, plan_id, answer.lesson_id)
      }
    }
  >
    "Remove"
  </button>
}

// It follows the risk to the saved plan, which can lose a tick that's still on the screen behind.
// If the lesson stops being a risk, the dialog stays, so that the words aren't lost.
pub view AnswerDialog(plan_id: Text, lesson_id: Text, answer: Answer?, on.close) {
  live found = Server.answers.risk(plan_id, lesson_id)
  live decision = calls.deciding_on(@found?.risk?.basis)
  var draft = Draft.of(answer?.text)

  <Dialog class="roomy" aria-label="Answering a risk" on.close={on.close()}>
    <form
      edits={edit @draft}
      key="{plan_id} {lesson_id}"
      on.submit={
        await Server.answers.save(@decision.seen, plan_id, lesson_id, form)
        await on.close()
      }
    >
      if @found is some(found) {
        <p class="eyebrow">{found.plan_name}</p>
        if found.risk is some(risk) {
          <RiskSummary risk={risk}/>
        } else {
          <p class="alert warning">"This lesson is no longer a risk to your plan."</p>
        }
      }
      <TextBox label="How does your design deal with it?" value={edit @draft} required autofocus/>
      <FormButtons submit="Save the answer" on.cancel={on.close()}/>
    </form>
  </Dialog>
}

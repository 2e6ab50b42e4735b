// The buttons by which an editor adds and lifts a limit.
import calls
import widgets/dialog { Dialog }
import ../../share/wordings { Definition }
import ../../src/citations { CitedClaim }
import ../../src/dividers { Comparison }
import ../../src/lessons { Lesson }
import ../../src/limits { Limit }
import ../../src/rows { LimitKind }
import ./controls { FormButtons, TextBox }
import ./limit_words { limit_label }

pub view AddLimitButton(lesson: Lesson, sign: Comparison, kind: LimitKind) {
  var is_open = false

  noun = if kind is :exclusion { "an exclusion" } else { "a limit" }

  <button class="small" aria-label="Make {sign.name} {noun}" on.click={@is_open = true}>
    "Make it {noun}"
  </button>
  if @is_open {
    <LimitDialog lesson={lesson} sign={sign} kind={kind} on.close={@is_open = false}/>
  }
}

view LimitDialog(lesson: Lesson, sign: Comparison, kind: LimitKind, on.close) {
  live decision =
    calls.deciding_on(CitedClaim { lesson_id: lesson.id, claim: lesson.statement.claim })
  live words = Definition { id: sign.circumstance_id, name: sign.name, meaning: sign.meaning }
  live words_decision = calls.deciding_on(@words)
  var first_words = @words

  <Dialog class="roomy" aria-label="New limit" on.close={on.close()}>
    <form
      on.submit={
        await Server.limits.add(@decision.seen, @words_decision.seen, kind, form)
        await on.close()
      }
    >
      <h2>
        match kind {
          :ordinary => "Limit this lesson to “{sign.name}”?"
          :exclusion => "Add the limit “{limit_label(kind, sign.name)}”?"
        }
      </h2>
      if not sign.meaning.is_blank() { <p>{sign.meaning}</p> }
      if @words != @first_words { <NewWordsNotice was={@first_words} now={@words}/> }
      <p class="muted">
        if kind is :exclusion { "Planners who tick it" } else { "Planners who don't tick it" }
        " will be told that they're outside the lesson's limits. All the evidence stays on show."
      </p>
      <TextBox label="Why would it matter? (optional)" name="reason" autofocus/>
      <FormButtons submit="Add the limit" on.cancel={on.close()}/>
    </form>
  </Dialog>
}

view NewWordsNotice(was: Definition, now: Definition) {
  <p class="alert warning">
    if now.name == was.name {
      "“{now.name}” has been given a new meaning since you opened this."
    } else {
      "“{was.name}” has been reworded as “{now.name}” since you opened this."
    }
  </p>
}

pub view LiftLimitButton(limit: Limit) {
  live decision = calls.deciding_on(limit)
  live label = limit_label(limit.kind, limit.name)

  <button
    class="small"
    aria-label="Lift the limit {@label}"
    on.click={
      if await dialog.confirm("Lift the limit “{@label}”?", accept: "Lift it") {
        await Server.limits.lift(@decision.seen)
      }
    }
  >
    "Lift the limit"
  </button>
}

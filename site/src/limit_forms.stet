// The buttons by which an editor adds and lifts a limit.
import calls
import widgets/dialog { Dialog }
import ../../src/citations { CitedClaim }
import ../../src/dividers { Comparison }
import ../../src/lessons { Lesson }
import ../../src/limits { Limit }
import ./controls { FormButtons, TextBox }

pub view AddLimitButton(lesson: Lesson, divider: Comparison) {
  var is_open = false

  <button class="small" aria-label="Make {divider.name} a limit" on.click={@is_open = true}>
    "Make it a limit"
  </button>
  if @is_open {
    <LimitDialog lesson={lesson} divider={divider} on.close={@is_open = false}/>
  }
}

view LimitDialog(lesson: Lesson, divider: Comparison, on.close) {
  live decision =
    calls.deciding_on(CitedClaim { lesson_id: lesson.id, claim: lesson.statement.claim })

  <Dialog class="roomy" aria-label="New limit" on.close={on.close()}>
    <form
      on.submit={
        await Server.limits.add(@decision.seen, divider.circumstance_id, form)
        await on.close()
      }
    >
      <h2>"Limit this lesson to “{divider.name}”?"</h2>
      <p class="muted">
        "Planners who don't tick it will be told that they're outside the lesson's limits. All the evidence stays on show."
      </p>
      <TextBox label="Why would it matter? (optional)" name="reason" autofocus/>
      <FormButtons submit="Add the limit" on.cancel={on.close()}/>
    </form>
  </Dialog>
}

pub view LiftLimitButton(limit: Limit) {
  live decision = calls.deciding_on(limit)

  <button
    class="small"
    aria-label="Lift the limit {limit.name}"
    on.click={
      if await dialog.confirm("Lift the limit “{limit.name}”?", accept: "Lift it") {
        await Server.limits.lift(@decision.seen)
      }
    }
  >
    "Lift the limit"
  </button>
}

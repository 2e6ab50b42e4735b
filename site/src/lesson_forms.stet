// The dialogs in which a lesson is written and edited.
import editing { Draft }
import router
import widgets/dialog { Dialog }
import ../../src/lessons { Lesson }
import ../../src/rows { Statement }
import ./controls { Field, FormButtons, SectorField, TextBox }

pub view NewLessonDialog(on.close) {
  var draft = Draft<Statement>.blank()

  <Dialog class="roomy" aria-label="New lesson" on.close={on.close()}>
    <form
      edits={edit @draft}
      key={1}
      on.submit={
        id = await Server.lessons.write(form)
        router.push("/lessons/{id}")
      }
    >
      <h2>"New lesson"</h2>
      <p class="muted">"Make a claim that a finished project could bear out or contradict."</p>
      <StatementFields statement={edit @draft}/>
      <FormButtons submit="Add it to the book" on.cancel={on.close()}/>
    </form>
  </Dialog>
}

pub view EditLessonDialog(lesson: Lesson, is_claim_fixed: Bool, on.close) {
  var draft = Draft.of(lesson.statement)

  // If someone cites or limits the lesson while this is open, new words for its claim can't be
  // saved.
  task live {
    restart on is_claim_fixed

    if is_claim_fixed { @draft.claim.set(lesson.statement.claim) }
  }

  <Dialog class="roomy" aria-label="Edit this lesson" on.close={on.close()}>
    <form
      edits={edit @draft}
      key={lesson.id}
      on.submit={
        await Server.lessons.revise(lesson.id, form)
        await on.close()
      }
    >
      <h2>"Edit this lesson"</h2>
      if is_claim_fixed {
        <p class="muted">
          "Others have cited evidence or put a limit on this claim, so its words are fixed."
        </p>
      }
      <StatementFields statement={edit @draft} is_claim_fixed={is_claim_fixed}/>
      <FormButtons submit="Save" on.cancel={on.close()}/>
    </form>
  </Dialog>
}

view StatementFields(edit statement: Draft<Statement>, is_claim_fixed: Bool = false) {
  <Field
    label="The claim"
    value={edit @statement.claim}
    readonly={is_claim_fixed}
    placeholder="User fees improve upkeep"
    required
    autofocus
  />
  <SectorField sector={edit @statement.sector}/>
  <TextBox label="Why it might be true" value={edit @statement.reasoning}/>
}

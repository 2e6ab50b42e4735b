// The dialogs in which a lesson is written and edited.
import editing { Draft }
import router
import widgets/dialog { Dialog }
import ../../src/lessons { Lesson }
import ../../src/rows { Statement }
import ./controls { Field, FormButtons, SectorField, TextBox }

pub view NewLessonDialog(on.close) {
  var draft = Draft<Statement>.blank()

  <Dialog class="roomy" aria-label="New lesson" on.close={on.close()}>
    <form
      edits={edit @draft}
      key={1}
      on.submit={
        id = await Server.lessons.write(form)
        router.push("/lessons/{id}")
      }
    >
      <h2>"New lesson"</h2>
      <p class="muted">"Make a claim that a finished project could bear out or contradict."</p>
      <StatementFields statement={edit @draft}/>
      <FormButtons submit="Add it to the book" on.cancel={on.close()}/>
    </form>
  </Dialog>
}

pub view EditLessonDialog(lesson: Lesson, on.close) {
  var draft = Draft.of(lesson.statement)

  <Dialog class="roomy" aria-label="Edit this lesson" on.close={on.close()}>
    <form
      edits={edit @draft}
      key={lesson.id}
      on.submit={
        await Server.lessons.revise(lesson.id, form)
        await on.close()
      }
    >
      <h2>"Edit this lesson"</h2>
      <StatementFields statement={edit @draft}/>
      <FormButtons submit="Save" on.cancel={on.close()}/>
    </form>
  </Dialog>
}

view StatementFields(edit statement: Draft<Statement>) {
  <Field
    label="The claim"
    value={edit @statement.claim}
    placeholder="User fees improve upkeep"
    required
    autofocus
  />
  <SectorField sector={edit @statement.sector}/>
  <TextBox label="Why it might be true" value={edit @statement.reasoning}/>
}

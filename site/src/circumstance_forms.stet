// The dialogs in which an editor adds or rewords a circumstance.
import editing { Draft }
import widgets/dialog { Dialog }
import ../../share/themes { Theme }
import ../../share/wordings { Wording }
import ../../src/circumstances { Circumstance }
import ./controls { Field, FormButtons, TextBox }

pub view NewCircumstanceDialog(on.close) {
  var draft = Draft<Wording>.blank().preset((edit new) => new.theme.set(:setting))

  <Dialog aria-label="New circumstance" on.close={on.close()}>
    <form
      edits={edit @draft}
      key={1}
      on.submit={
        _ = await Server.circumstances.add(form)
        await on.close()
      }
    >
      <h2>"New circumstance"</h2>
      <WordingFields wording={edit @draft}/>
      <p class="muted">
        "Projects that are already in the book count as not having it, until someone corrects them."
      </p>
      <FormButtons submit="Add" on.cancel={on.close()}/>
    </form>
  </Dialog>
}

pub view RewordDialog(circumstance: Circumstance, on.close) {
  var draft = Draft.of(circumstance.wording)

  <Dialog aria-label="Reword a circumstance" on.close={on.close()}>
    <form
      edits={edit @draft}
      key={circumstance.id}
      on.submit={
        await Server.circumstances.reword(circumstance.id, form)
        await on.close()
      }
    >
      <h2>"Reword a circumstance"</h2>
      <WordingFields wording={edit @draft}/>
      <FormButtons submit="Save" on.cancel={on.close()}/>
    </form>
  </Dialog>
}

view WordingFields(edit wording: Draft<Wording>) {
  <Field label="Name" value={edit @wording.name} required autofocus/>
  <TextBox label="When should an evaluator tick it?" value={edit @wording.meaning}/>
  <label>
    "Heading"
    <select value={edit @wording.theme}>
      for theme in Theme.all { <option value={theme.name}>{theme.label}</option> }
    </select>
  </label>
}

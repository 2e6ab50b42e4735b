// The screens on which a project is recorded and corrected.
import editing { Draft }
import router
import ../../src/account
import ../../src/circumstances { Circumstance }
import ../../src/projects
import ../../src/rows { Facts }
import ./controls { Field, FormButtons, SectorField, TextBox }
import ./layout { Shell }
import ./list_watch { StampFields, form_id, list_watch }
import ./ticks { TickList }

view NewProjectScreen() at "/projects/new" in Shell {
  live me = await Server.account.me()
  live list = await Server.circumstances.list()
  live watch = list_watch(@list)
  var draft = Draft<Facts>.blank()

  <title>"Record a project"</title>
  <h1>"Record a finished project"</h1>
  if not @me.may_evaluate {
    <p class="alert">"Only an evaluator can record a project. An admin can make you one."</p>
    return
  }
  <form
    id={form_id}
    edits={edit @draft}
    key={1}
    on.submit={
      seen = await @watch.check_press()
      id = await Server.projects.record(seen, form)
      router.push("/projects/{id}")
    }
  >
    <FactFields facts={edit @draft} choices={@list.filter(it => not it.is_retired)} watch={@watch}/>
    <FormButtons submit="Record it" on.cancel={router.push("/projects")}/>
  </form>
}

view CorrectProjectScreen(id: Text) at "/projects/{id}/edit" in Shell {
  live page = await Server.projects.one(id)
  live list = await Server.circumstances.list()
  live watch = list_watch(@list)
  live saved = @page.project.facts
  live choices = @list.filter(it => not it.is_retired or @saved.circumstance_ids.has(it.id))
  var draft = Draft.of(@saved)

  <title>"Correct a project"</title>
  <h1>"Correct a project"</h1>
  if not @page.may_change {
    <p class="alert">"This project isn't yours to correct."</p>
    return
  }
  <form
    id={form_id}
    edits={edit @draft}
    key={id}
    on.submit={
      seen = await @watch.check_press()
      await Server.projects.correct(seen, id, form)
      router.push("/projects/{id}")
    }
  >
    <FactFields facts={edit @draft} choices={@choices} watch={@watch}/>
    <FormButtons submit="Save" on.cancel={router.push("/projects/{id}")}/>
  </form>
}

view FactFields(edit facts: Draft<Facts>, choices: [Circumstance], watch: list_watch) {
  live news = choices.filter(choice => watch.is_new(choice))
  live ticked = @facts.circumstance_ids.value() else []
  live still_offered = @ticked.filter(id => choices.any(choice => choice.id == id))

  <StampFields watch={watch}/>
  <div class="halves">
    <div class="card stack">
      <h2>"The project"</h2>
      <Field label="Name" value={edit @facts.name} required autofocus/>
      <Field label="Country" value={edit @facts.country} required/>
      <SectorField sector={edit @facts.sector}/>
      <Field label="Year it finished" inputmode="numeric" value={edit @facts.finished_in} required/>
      <TextBox label="What it did, and how it turned out" value={edit @facts.summary}/>
    </div>
    <div class="card stack">
      <h2>"Its circumstances"</h2>
      <p class="muted">
        if choices.is_empty() {
          "An editor hasn't started the list of circumstances yet."
        } else {
          "Tick every one that applied. An empty box says that it didn't."
        }
      </p>
      <TickList choices={choices}>
        view box(choice) {
          <input type="checkbox" value={choice.id} checked={edit @facts.circumstance_ids}/>
        }
      </TickList>
      if not @news.is_empty() {
        <p class="alert warning">
          "New on the list since you began: {@news.map(it => Text(it.wording.name)).join(", ")}."
        </p>
      }
      if @still_offered != @ticked {
        <p class="alert warning">
          "Something that you ticked has just been taken off the list."
          <button type="button" class="link" on.click={@facts.circumstance_ids.set(@still_offered)}>
            "Untick it"
          </button>
        </p>
      }
    </div>
  </div>
}

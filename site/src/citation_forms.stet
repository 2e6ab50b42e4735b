// The dialogs in which an evaluator cites a project, or changes what they found.
import calls { Seen }
import editing { Draft }
import widgets/combobox { SelectField }
import widgets/dialog { Dialog }
import ../../src/citations { Citation, CitedClaim }
import ../../src/lessons { Lesson }
import ../../src/projects { ListedProject, Profile }
import ../../src/rows { Finding }
import ./controls { FormButtons, TextBox }
import ./project_search { candidate_of, offered }

data Entry { project_id: Text?, finding: Finding }

pub view CiteDialog(lesson: Lesson, on.close) {
  live decision =
    calls.deciding_on(CitedClaim { lesson_id: lesson.id, claim: lesson.statement.claim })
  var draft = Draft<Entry>.blank()
  live project = Server.projects.profile(@draft.project_id.value())

  // A project counts as seen when it's first shown. If it then changes, it doesn't until a press
  // has been stopped. `deciding_on` can't do this, since it doesn't start over for another project.
  var shown_id = ""
  var seen_project: Profile? = none

  task live {
    restart on @project

    some(some(profile)) = @project else return
    @seen_project = if profile.id != @shown_id or profile == @seen_project { profile } else { none }
    @shown_id = profile.id
  }

  fn cite(entry: Entry) {
    id = entry.project_id else panic("the field is required")

    // allow(unchecked-edit): the task above notices a change that a refresh brings.
    seen = Seen.of(if @project == some(@seen_project) { @seen_project } else { none })
    _ = await Server.citations.cite(@decision.seen, seen, entry.finding, id) catch error {
      if error.code == "changed_elsewhere" { @seen_project = await Server.projects.profile(id) }
      fail error
    }
  }

  <Dialog class="roomy" aria-label="New citation" on.close={on.close()}>
    <form
      edits={edit @draft}
      key={lesson.id}
      on.submit={
        await cite(form)
        await on.close()
      }
    >
      <h2>"Evidence on “{lesson.statement.claim}”"</h2>
      <ProjectPicker project_id={edit @draft.project_id}/>
      if @project.failure is some(failure) {
        <p class="alert warning">{failure.message}</p>
      } else if @project is some(some(profile)) {
        <ProjectProfile profile={profile}/>
      }
      <FindingFields finding={edit @draft.finding}/>
      <FormButtons submit="Cite it" on.cancel={on.close()}/>
    </form>
  </Dialog>
}

view ProjectPicker(edit project_id: Draft<Text?>) {
  var typed = ""
  live list = Server.projects.list()
  live candidates = @list.map(all => all.map(it => candidate_of(it)))
  live options = @candidates.map(all => offered(all, @typed))

  <div class="stack picker">
    <label for="cited-project">"Project"</label>
    <SelectField
      id="cited-project"
      value={edit @project_id}
      placeholder="Search by name or country"
      required
      options={@options}
      no_options="No project matches. Record it under Projects first."
      on.search={@typed = value}
    />
  </div>
}

view ProjectProfile(profile: Profile) {
  facts = profile.facts

  <div class="card stack profile" role="group" aria-label="The chosen project">
    <div>
      <h3>{facts.name}</h3>
      <small class="muted">
        "{facts.sector.label} · {facts.country} · finished in {facts.finished_in}"
      </small>
    </div>
    if not facts.summary.is_blank() { <p class="note">{facts.summary}</p> }
    if profile.circumstances.is_empty() {
      <p class="muted">"It had none of the circumstances on the list."</p>
    } else {
      <ul aria-label="Its circumstances">
        for had in profile.circumstances.sorted_by(it => it.name.lower_ascii()) {
          <li><b>{had.name}</b>" "<small class="muted">{had.meaning}</small></li>
        }
      </ul>
    }
  </div>
}

pub view ReviseDialog(citation: Citation, project: ListedProject, on.close) {
  live profile = Server.projects.profile(project.id)
  live decision = calls.deciding_on(@profile else none)
  var draft = Draft.of(citation.finding)

  <Dialog class="roomy" aria-label="Your citation" on.close={on.close()}>
    <form
      edits={edit @draft}
      key={citation.id}
      on.submit={
        await Server.citations.revise(@decision.seen, citation.id, form)
        await on.close()
      }
    >
      <h2>"Your citation of {project.name}"</h2>
      if @profile is some(some(profile)) { <ProjectProfile profile={profile}/> }
      <FindingFields finding={edit @draft}/>
      <FormButtons submit="Save" on.cancel={on.close()}/>
    </form>
  </Dialog>
}

view FindingFields(edit finding: Draft<Finding>) {
  <div class="row" role="radiogroup" aria-label="What it shows">
    <label>
      <input type="radio" value="supports" checked={edit @finding.stance}/>"It supports the lesson"
    </label>
    <label>
      <input type="radio" value="contradicts" checked={edit @finding.stance}/>
      "It contradicts the lesson"
    </label>
  </div>
  <TextBox label="What did you find?" value={edit @finding.note} required/>
}

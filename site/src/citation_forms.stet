// The dialogs in which an evaluator cites a project, or changes what they found.
import calls
import editing { Draft }
import text_search
import widgets/combobox { SearchableSelect }
import widgets/dialog { Dialog }
import ../../src/citations { Citation, CitedClaim }
import ../../src/lessons { Lesson }
import ../../src/projects
import ../../src/rows { Finding }
import ./controls { FormButtons, TextBox }

pub view CiteDialog(lesson: Lesson, on.close) {
  live decision =
    calls.deciding_on(CitedClaim { lesson_id: lesson.id, claim: lesson.statement.claim })
  var draft = Draft<Finding>.blank()

  <Dialog class="roomy" aria-label="New citation" on.close={on.close()}>
    <form
      edits={edit @draft}
      key={lesson.id}
      on.submit={
        _ = await Server.citations.cite(@decision.seen, form)
        await on.close()
      }
    >
      <h2>"Evidence on “{lesson.statement.claim}”"</h2>
      <ProjectPicker/>
      <FindingFields finding={edit @draft}/>
      <FormButtons submit="Cite it" on.cancel={on.close()}/>
    </form>
  </Dialog>
}

const max_offered = 50

view ProjectPicker() {
  var typed = ""
  live list = Server.projects.list()
  live options = @list.map(all => {
    // A project whose whole name was typed comes first, so that other matches can't crowd it out.
    found = all
      .filter(it => text_search.contains("{it.name} {it.country}", @typed))
      .sorted_by(it => not text_search.contains(@typed, it.name))
    found[..min(found.size, max_offered)].map(it => combobox.Option {
      value: it.id,
      label: it.name,
    })
  })

  <div class="stack picker">
    <label for="cited-project">"Project"</label>
    <SearchableSelect
      id="cited-project"
      name="project_id"
      placeholder="Search by name or country"
      required
      options={@options}
      no_options="No project matches. Record it under Projects first."
      on.search={@typed = value}
    />
  </div>
}

pub view ReviseDialog(citation: Citation, project_name: Str, on.close) {
  var draft = Draft.of(citation.finding)

  <Dialog class="roomy" aria-label="Your citation" on.close={on.close()}>
    <form
      edits={edit @draft}
      key={citation.id}
      on.submit={
        await Server.citations.revise(citation.id, form)
        await on.close()
      }
    >
      <h2>"Your citation of {project_name}"</h2>
      <FindingFields finding={edit @draft}/>
      <FormButtons submit="Save" on.cancel={on.close()}/>
    </form>
  </Dialog>
}

view FindingFields(edit finding: Draft<Finding>) {
  <div class="row" role="radiogroup" aria-label="What it shows">
    <label>
      <input type="radio" value="supports" checked={edit @finding.stance}/>"It supports the lesson"
    </label>
    <label>
      <input type="radio" value="contradicts" checked={edit @finding.stance}/>
      "It contradicts the lesson"
    </label>
  </div>
  <TextBox label="What did you find?" value={edit @finding.note} required/>
}

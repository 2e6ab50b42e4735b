// The screen on which an editor ticks one circumstance on many projects.
import calls { Seen }
import router
import extra/data_table
import widgets/toasts
import ../../share/wordings { Definition }
import ../../src/ticking { ProjectBox }
import ./controls { FormButtons }
import ./layout { Shell }

view TickingScreen(id: Text) at "/circumstances/{id}/projects" in Shell {
  live checklist = await Server.ticking.checklist(id)

  // This doesn't follow the list, since it's what the editor's ticks stand for.
  var shown: Definition? = if @checklist.is_retired { none } else { @checklist.circumstance }

  <title>"Tick projects"</title>
  if @shown is some(shown) {
    <header>
      <hgroup>
        <p class="eyebrow">"Tick projects"</p>
        <h1>{shown.name}</h1>
        <p>{shown.meaning}</p>
      </hgroup>
    </header>
    if @checklist.circumstance is some(present) and not @checklist.is_retired {
      if present != shown {
        <NewWords present={present} on.accept={@shown = present}/>
      }
    } else {
      <p class="alert warning">{gone}</p>
    }
    <TickingForm circumstance={shown} projects={@checklist.projects}/>
  } else {
    <h1>"Tick projects"</h1>
    <p class="alert">{gone}</p>
  }
}

const gone = "That circumstance has been retired or deleted."

view NewWords(present: Definition, on.accept) {
  <p class="alert warning">
    "It has been reworded as “{present.name}”"
    if present.meaning.is_blank() { ". " } else { ": “{present.meaning}” " }
    "Check that your ticks still hold. "
    <button class="link" on.click={on.accept()}>"Use the new words"</button>
  </p>
}

view TickingForm(circumstance: Definition, projects: List<ProjectBox>) {
  // The boxes that the editor has changed, as they left them. The rest follow what's saved.
  var changed = Map<Text, ProjectBox>()
  live project_ids = Set.of(projects.map(it => it.id))
  live columns = [
    data_table.column("name", "Project", cell_class: "wrap"),
    data_table.column("country", "Country", width: 220, cell_class: "wrap", searchable: false),
    data_table.column("sector", "Sector", width: 130, searchable: false),
    data_table.column("finished_in", "Finished", width: 100, searchable: false),
  ]
  live table = data_table.table(
    projects,
    project => project.id,
    @columns,
    default_sort: "name",
    is_paged: false,
  )

  task guard_changes {
    run while not @changed.is_empty()

    await router.ask_before_leaving("Leave without saving your ticks?")
  }

  // A second press takes the change back, and so can't undo what someone else has saved meanwhile.
  fn press(project: ProjectBox, is_ticked: Bool) {
    if @changed.swap_remove(project.id) is none {
      @changed[project.id] = ProjectBox { ..project, is_ticked }
    }
  }

  fn save() {
    boxes = Map.of(@changed.values(), it => (it.id, it.is_ticked))

    // allow(unchecked-edit): no refresh changes these words, which the screen keeps in a var.
    count = await Server.ticking.save(Seen.of(circumstance), boxes)
    toasts.show("{count.with_noun("project", "projects")} changed.", kind: :success)
    router.push("/circumstances")
  }

  // The search is outside the form, so that Enter in it doesn't save.
  <data_table.Search table={@table} label="Search by name"/>
  <form on.submit={await save()}>
    <data_table.Table
      table={@table}
      label="Projects"
      empty="No project has been recorded yet."
      class="checklist"
    >
      view cell(project, field) {
        match field {
          "name" => <ProjectCheckbox
            project={project}
            change={@changed.get(project.id)}
            on.press={press(project, value)}
          />
          "country" => "{project.country}"
          "sector" => "{project.sector.label}"
          else => "{project.finished_in}"
        }
      }
    </data_table.Table>
    for change in @changed.values() if not @project_ids.has(change.id) {
      <p class="alert warning">
        "{change.name} has been deleted. "
        <button type="button" class="link" on.click={_ = @changed.swap_remove(change.id)}>
          "Leave out {change.name}"
        </button>
      </p>
    }
    <p class="muted" role="status">"You've changed {@changed.size.with_noun("box", "boxes")}."</p>
    <FormButtons submit="Save" on.cancel={router.push("/circumstances")}/>
  </form>
}

// A change can still be taken back once its project is locked.
view ProjectCheckbox(project: ProjectBox, change: ProjectBox?, on.press: Bool) {
  <label>
    <input
      type="checkbox"
      checked={change?.is_ticked else project.is_ticked}
      disabled={not project.may_change and change is none}
      on.change={on.press(checked)}
    />
    {project.name}
  </label>
  if not project.may_change {
    <small class="muted">
      "Cited against a lesson of yours, so another editor has to change it."
    </small>
  }
}

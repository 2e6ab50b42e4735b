// One project.
import calls
import router
import ../../src/circumstances
import ../../src/projects { Project }
import ./controls { confirm_deletion }
import ./layout { Shell }

view ProjectScreen(id: Text) at "/projects/{id}" in Shell {
  live page = await Server.projects.one(id)
  live list = await Server.circumstances.list()
  live facts = @page.project.facts

  <title>{@facts.name}</title>
  <header>
    <hgroup>
      <h1>{@facts.name}</h1>
      <p>
        "{@facts.sector.label} · {@facts.country} · finished in {@facts.finished_in} · recorded by {@page.recorder}"
      </p>
    </hgroup>
    if @page.may_change {
      <a class="button" href="/projects/{id}/edit">"Correct"</a>
      <DeleteButton project={@page.project}/>
    }
  </header>
  if not @facts.summary.is_blank() { <p class="lede">{@facts.summary}</p> }
  <div class="columns">
    <section aria-label="Its circumstances">
      <h2>"Its circumstances"</h2>
      if @facts.circumstance_ids.is_empty() {
        <p class="empty">"It had none of those on the list."</p>
      }
      <ul class="list">
        for circumstance in @list if @facts.circumstance_ids.has(circumstance.id) {
          <li>
            <div>
              <h3>{circumstance.wording.name}</h3><small>{circumstance.wording.meaning}</small>
            </div>
          </li>
        }
      </ul>
    </section>
  </div>
}

view DeleteButton(project: Project) {
  live decision = calls.deciding_on(project)

  <button
    class="ghost"
    on.click={
      if await confirm_deletion("this project") {
        await Server.projects.delete(@decision.seen)
        router.push("/projects")
      }
    }
  >
    "Delete"
  </button>
}

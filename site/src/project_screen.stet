// One project.
import calls
import router
import ../../src/circumstances
import ../../src/projects { Mention, Project }
import ./controls { confirm_deletion }
import ./layout { Shell }

view ProjectScreen(id: Text) at "/projects/{id}" in Shell {
  live page = await Server.projects.one(id)
  live list = await Server.circumstances.list()
  live facts = @page.project.facts

  <title>{@facts.name}</title>
  <header>
    <hgroup>
      <h1>{@facts.name}</h1>
      <p>
        "{@facts.sector.label} · {@facts.country} · finished in {@facts.finished_in} · recorded by {@page.recorder}"
      </p>
    </hgroup>
    if @page.may_change {
      <a class="button" href="/projects/{id}/edit">"Correct"</a>
      if @page.mentions.is_empty() { <DeleteButton project={@page.project}/> }
    }
  </header>
  if not @facts.summary.is_blank() { <p class="lede">{@facts.summary}</p> }
  if @page.contradicts_reader {
    <p class="alert">
      "Someone else has cited this project against a lesson of yours, so you can't change it. If it needs correcting, ask an editor who didn't write that lesson."
    </p>
  }
  <div class="columns">
    <Mentions mentions={@page.mentions}/>
    <section aria-label="Its circumstances">
      <h2>"Its circumstances"</h2>
      if @facts.circumstance_ids.is_empty() {
        <p class="empty">"It had none of those on the list."</p>
      }
      <ul class="list">
        for circumstance in @list if @facts.circumstance_ids.has(circumstance.id) {
          <li>
            <div>
              <h3>{circumstance.wording.name}</h3><small>{circumstance.wording.meaning}</small>
            </div>
          </li>
        }
      </ul>
    </section>
  </div>
}

view Mentions(mentions: [Mention]) {
  <section class="wide" aria-label="Cited on">
    <h2>"The lessons that cite it"</h2>
    if mentions.is_empty() {
      <p class="empty">"None does yet. An evaluator can cite it from a lesson's page."</p>
    }
    <ul class="list">
      for mention in mentions {
        <li>
          <div>
            <h3><a href="/lessons/{mention.lesson_id}">{mention.claim}</a></h3>
            <p class="note">{mention.finding.note}</p>
            <small>"Cited by {mention.citer}"</small>
          </div>
          match mention.finding.stance {
            :supports => <span class="badge supports">"Supports"</span>
            :contradicts => <span class="badge contradicts">"Contradicts"</span>
          }
        </li>
      }
    </ul>
  </section>
}

view DeleteButton(project: Project) {
  live decision = calls.deciding_on(project)

  <button
    class="ghost"
    on.click={
      if await confirm_deletion("this project") {
        await Server.projects.delete(@decision.seen)
        router.push("/projects")
      }
    }
  >
    "Delete"
  </button>
}

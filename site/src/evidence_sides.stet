// A lesson's supporting projects, set against its contrary ones.
import calls
import widgets/dialog
import ../../src/citations { Citation }
import ../../src/evidence { Case, Evidence }
import ../../src/projects { ListedProject }
import ../../src/rows { Stance }
import ./citation_forms { ReviseDialog }
import ./ticks { Tags }

// The circumstances that `marked` names stand out on each project.
pub view EvidenceSides(found: Evidence, marked: [Text] = []) {
  <div class="halves">
    <Side
      title="Supporting"
      stance={:supports}
      cases={found.supporting}
      opposite={found.contrary}
      marked={marked}
    />
    <Side
      title="Contrary"
      stance={:contradicts}
      cases={found.contrary}
      opposite={found.supporting}
      marked={marked}
    />
  </div>
}

view Side(title: Str, stance: Stance, cases: [Case], opposite: [Case], marked: [Text]) {
  <section class="evidence {stance.name}" aria-label={title}>
    <h2>"{title} projects ({cases.size})"</h2>
    if cases.is_empty() { <p class="empty">"None has been cited."</p> }
    for case in cases key case.project.id {
      <CaseCard case={case} opposite={opposite} marked={marked}/>
    }
  </section>
}

view CaseCard(case: Case, opposite: [Case], marked: [Text]) {
  project = case.project

  <article class="card">
    <div>
      <h3><a href="/projects/{project.id}">{project.name}</a></h3>
      <small class="muted">
        "{project.sector.label} · {project.country} · {project.finished_in}"
      </small>
    </div>
    if opposite.any(it => it.project.id == project.id) { <DisputedMark/> }
    for testimony in case.testimonies key testimony.citation.id {
      <div>
        <p class="note">{testimony.citation.finding.note}</p>
        <div class="row">
          <small class="muted">"Cited by {testimony.citer}"</small>
          if testimony.may_change {
            <CiterButtons citation={testimony.citation} project={project}/>
          }
        </div>
      </div>
    }
    <Tags names={project.circumstances} marked={marked}/>
  </article>
}

pub view DisputedMark() {
  <div><span class="badge warning">"Disputed: cited on both sides"</span></div>
}

view CiterButtons(citation: Citation, project: ListedProject) {
  live decision = calls.deciding_on(citation)
  var is_revising = false

  <button
    class="link small"
    aria-label="Revise your citation of {project.name}"
    on.click={@is_revising = true}
  >
    "Revise"
  </button>
  <button
    class="link small"
    aria-label="Withdraw your citation of {project.name}"
    on.click={
      if await dialog.confirm(
        "Withdraw this citation?",
        accept: "Withdraw it",
        is_destructive: true,
      ) {
        await Server.citations.withdraw(@decision.seen)
      }
    }
  >
    "Withdraw"
  </button>
  if @is_revising {
    <ReviseDialog citation={citation} project={project} on.close={@is_revising = false}/>
  }
}

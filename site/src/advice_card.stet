// One lesson, with the evidence that matches a plan.
import ../../src/evidence { Case }
import ../../src/limits { Limit }
import ../../src/planning { Advice }
import ../../src/rows { Stance }
import ./evidence_sides { DisputedMark }
import ./limit_words { limit_label }
import ./ticks { Tags }

pub view AdviceCard(advice: Advice, ticked: [Text]) {
  <article class="card">
    <h2><a href="/lessons/{advice.lesson.id}">{advice.lesson.statement.claim}</a></h2>
    <FitNotice advice={advice} ticked={ticked}/>
    <div class="sides">
      <Matches
        stance={:supports}
        verb="Held"
        cases={advice.matching.supporting}
        opposite={advice.matching.contrary}
        ticked={ticked}
      />
      <Matches
        stance={:contradicts}
        verb="Failed"
        cases={advice.matching.contrary}
        opposite={advice.matching.supporting}
        ticked={ticked}
      />
    </div>
    if advice.other_supporting + advice.other_contrary > 0 {
      <small class="muted others">
        "In projects less like yours, it held in {advice.other_supporting} and failed in {advice.other_contrary}."
      </small>
    }
  </article>
}

// Exclusions come last, so that "Not where" can't be read as covering an ordinary limit.
fn labels(limits: [Limit]) -> Text {
  limits.sorted_by(it => Int(it.kind)).map(it => limit_label(it.kind, it.name)).join(", ")
}

view FitNotice(advice: Advice, ticked: [Text]) {
  doubted = advice.limits.filter(it => it.is_in_doubt)
  ordinary = advice.limits.filter(it => it.kind is :ordinary).map(it => it.name)
  exclusions = advice.limits.filter(it => it.kind is :exclusion).map(it => it.name)

  match advice.fit {
    :within => <p class="alert success">
      "Your plan is within this lesson's limits: {labels(advice.limits)}."
    </p>
    :outside => {
      missing = ordinary.filter(name => not ticked.has(name))
      excluded = advice.limits.filter(it => it.kind is :exclusion and ticked.has(it.name))
      <p class="alert warning">
        "Your plan is outside this lesson's limits."
        if not missing.is_empty() { " It lacks: {missing.join(", ")}." }
        if not excluded.is_empty() { " {labels(excluded)}." }
      </p>
    }
    :unlimited => {}
  }
  if not doubted.is_empty() {
    <p class="alert">"The evidence has changed, and puts in doubt: {labels(doubted)}."</p>
  }
  <Unchecked side="contrary" names={ordinary.filter(it => advice.unchecked_dividers.has(it))}/>
  <Unchecked side="supporting" names={exclusions.filter(it => advice.unchecked_warnings.has(it))}/>
}

view Unchecked(side: Str, names: [Text]) {
  if names.is_empty() { return }
  <p class="alert warning unchecked">
    "Some {side} projects haven't been checked for: {names.join(", ")}."
  </p>
}

view Matches(stance: Stance, verb: Str, cases: [Case], opposite: [Case], ticked: [Text]) {
  <div class="matches {stance.name}">
    <h3>"{verb} in {cases.size.with_noun("project", "projects")} like yours"</h3>
    for case in cases key case.project.id {
      project = case.project
      <div class="case">
        <p>
          <a href="/projects/{project.id}">{project.name}</a>
          <small class="muted">" {project.country}, {project.finished_in}"</small>
        </p>
        <DisputedMark case={case} opposite={opposite}/>
        for testimony in case.testimonies key testimony.citation.id {
          <p class="note">{testimony.citation.finding.note}</p>
        }
        <Tags names={project.circumstances} marked={ticked}/>
      </div>
    }
  </div>
}

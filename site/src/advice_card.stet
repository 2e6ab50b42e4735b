// One lesson, with the evidence that matches a plan. A risk also has its reasons, and all of its
// contrary projects.
import ../../src/advice { Advice }
import ../../src/evidence { Case }
import ../../src/risk_reports { Risk }
import ./cautions { Cautions, Reasons, limit_labels }
import ./evidence_sides { DisputedMark }
import ./ticks { Tags }

pub view AdviceCard(advice: Advice, ticked: [Text]) {
  contrary = advice.matching.contrary

  <article class="card advice">
    <Claim advice={advice}/>
    if advice.fit is :within { <p class="alert success">{within_limits(advice)}</p> }
    <Cautions advice={advice}/>
    <div class="sides">
      <Held cases={advice.matching.supporting} opposite={contrary} ticked={ticked}/>
      <div class="matches contradicts">
        <h4>"Failed in {count_projects(contrary.size)} like yours"</h4>
        for case in contrary key case.project.id {
          is_disputed = has_project(advice.matching.supporting, case)
          <CitedProject case={case} is_disputed={is_disputed} ticked={ticked}/>
        }
      </div>
    </div>
    <Others advice={advice}/>
  </article>
}

// The children are the planner's answer.
pub view RiskCard(risk: Risk, ticked: [Text], children: view()) {
  advice = risk.advice
  matching = advice.matching.contrary

  <article class="card risk">
    <RiskHeading risk={risk}/>
    <div class="sides">
      <Held cases={advice.matching.supporting} opposite={risk.contrary} ticked={ticked}/>
      <div class="matches contradicts">
        <h4>"Failed in {count_projects(risk.contrary.size)}, {matching.size} like yours"</h4>
        for case in matching + risk.contrary.filter(it => not has_project(matching, it))
            key case.project.id {
          <CitedProject
            case={case}
            is_disputed={risk.supporting_ids.has(case.project.id)}
            is_unlike={not has_project(matching, case)}
            ticked={ticked}
          />
        }
      </div>
    </div>
    if advice.other_supporting > 0 {
      <small class="muted others">
        "It also held in {count_projects(advice.other_supporting)} less like yours."
      </small>
    }
    children()
  </article>
}

// All that an answer rests on, with nothing about which projects match. It doesn't rest on the
// supporting projects, so those are only counted if that's asked for.
pub view RiskSummary(risk: Risk, counts_supporting: Bool = false) {
  <div class="summary">
    <RiskHeading risk={risk}/>
    if counts_supporting {
      <h4 class="supports">"Held in {count_projects(risk.supporting_ids.size)}"</h4>
    }
    <div class="matches contradicts">
      <h4>"Failed in {count_projects(risk.contrary.size)}"</h4>
      for case in risk.contrary key case.project.id {
        <CitedProject case={case} is_disputed={risk.supporting_ids.has(case.project.id)}/>
      }
    </div>
  </div>
}

view RiskHeading(risk: Risk) {
  <Claim advice={risk.advice}/>
  <Reasons reasons={risk.reasons}/>
  match risk.advice.fit {
    :within => <p class="alert">{within_limits(risk.advice)}</p>
    :outside => <p class="alert warning">"Your plan is outside this lesson's limits."</p>
    :unlimited => {}
  }
  <Cautions advice={risk.advice} reasons={risk.reasons}/>
}

view Claim(advice: Advice) {
  <h3><a href="/lessons/{advice.lesson.id}">{advice.lesson.statement.claim}</a></h3>
}

fn within_limits(advice: Advice) -> Text {
  "Your plan is within this lesson's limits: {limit_labels(advice.limits)}."
}

view Held(cases: [Case], opposite: [Case], ticked: [Text]) {
  <div class="matches supports">
    <h4>"Held in {count_projects(cases.size)} like yours"</h4>
    for case in cases key case.project.id {
      <CitedProject case={case} is_disputed={has_project(opposite, case)} ticked={ticked}/>
    }
  </div>
}

view CitedProject(case: Case, is_disputed: Bool, is_unlike: Bool = false, ticked: [Text] = []) {
  project = case.project

  <div class="case" class.unlike={is_unlike}>
    <p>
      <a href="/projects/{project.id}">{project.name}</a>
      <small class="muted">" {project.country}, {project.finished_in} "</small>
      if is_unlike { <span class="badge">"Doesn't match"</span> }
    </p>
    if is_disputed { <DisputedMark/> }
    for testimony in case.testimonies key testimony.citation.id {
      <p class="note">{testimony.citation.finding.note}</p>
    }
    <Tags names={project.circumstances} marked={ticked}/>
  </div>
}

view Others(advice: Advice) {
  if advice.other_supporting + advice.other_contrary > 0 {
    <small class="muted others">
      "In projects less like yours, it held in {advice.other_supporting} and failed in {advice.other_contrary}."
    </small>
  }
}

fn count_projects(count: Int) -> Text { count.with_noun("project", "projects") }

fn has_project(cases: [Case], case: Case) -> Bool {
  cases.any(it => it.project.id == case.project.id)
}

// What the evidence says about where a lesson holds.
import ../../src/dividers { Comparison }
import ../../src/lessons { LessonPage }
import ../../src/limits { Limit }
import ./limit_forms { AddLimitButton, LiftLimitButton }

pub view WhereItHolds(page: LessonPage, may_edit: Bool) {
  live clean = page.comparisons.filter(row => row.verdict is :clean)
  live warnings = page.comparisons.filter(row => row.verdict is :warning)

  <div class="signs" role="group" aria-label="Where it holds">
    for limit in page.limits {
      row = copy page.comparisons.first_where(it => it.circumstance_id == limit.circumstance_id)
      <LimitSign limit={limit} row={row}>
        if page.liftable_ids.has(limit.circumstance_id) { <LiftLimitButton limit={limit}/> }
      </LimitSign>
    }
    for divider in @clean {
      if page.limits.any(it => it.circumstance_id == divider.circumstance_id) { continue }
      <div class="sign divider supports">
        <p class="eyebrow">"Clean divider"</p>
        <h3>{divider.name}</h3>
        <Grounds divider={divider}/>
        if may_edit { <AddLimitButton lesson={page.lesson} divider={divider}/> }
      </div>
    }
    if @clean.is_empty() and page.limits.is_empty() {
      <div class="sign">
        <p class="eyebrow">"No divider"</p>
        <p>
          if page.evidence.supporting.is_empty() or page.evidence.contrary.is_empty() {
            "It takes at least one supporting project and one contrary project to find where a lesson stops holding."
          } else {
            "No single circumstance is a clean divider: none is in every supporting project and in no contrary one. Retired ones aren't compared."
          }
        </p>
      </div>
    }
    for warning in @warnings {
      <div class="sign contradicts">
        <p class="eyebrow">"Warning sign"</p>
        <h3>{warning.name}</h3>
        <p>"Every contrary project had it, and no supporting project did."</p>
        <Unchecked side="supporting" names={warning.unchecked}/>
      </div>
    }
  </div>
}

view LimitSign(limit: Limit, row: Comparison?, children: view()) {
  <div class="sign limit" class.in-doubt={not limit.is_clean}>
    <p class="eyebrow">
      if limit.is_clean { "Limited to" } else { "Limit in doubt" }
    </p>
    <h3>{limit.name}</h3>
    if row is some(found) {
      if limit.is_clean { <Grounds divider={found}/> } else { <Exceptions row={found}/> }
    }
    if not limit.reason.is_blank() { <p class="note"><i>{limit.reason}</i></p> }
    <small class="muted">"Added by {limit.editor}"</small>
    children()
  </div>
}

view Grounds(divider: Comparison) {
  supporting = divider.supporting.size.with_noun("supporting project", "supporting projects")
  contrary = divider.contrary.size.with_noun("contrary project", "contrary projects")

  <p>"Present in {supporting}, and missing from {contrary}, with no exception."</p>
  <Unchecked side="contrary" names={divider.unchecked}/>
}

view Unchecked(side: Str, names: [Text]) {
  if names.is_empty() { return }
  <p class="unchecked warning">
    "Some {side} projects were saved before this was on the list. Check them and save them again: "
    "{names.join(", ")}."
  </p>
}

view Exceptions(row: Comparison) {
  if row.supporting.is_empty() { <p>"No project supports the lesson now."</p> }
  if row.contrary.is_empty() { <p>"No project contradicts the lesson now."</p> }
  for mark in row.supporting.filter(it => not it.has_it) key mark.project_name {
    <p>"{mark.project_name} lacked it, yet supports the lesson."</p>
  }
  for mark in row.contrary.filter(it => it.has_it) key mark.project_name {
    <p>"{mark.project_name} had it, yet contradicts the lesson."</p>
  }
}

// What the evidence says about where a lesson holds.
import ../../src/dividers { Comparison, Mark }
import ../../src/lessons { LessonPage }
import ../../src/limits { Limit }
import ../../src/rows { LimitKind }
import ./limit_forms { AddLimitButton, LiftLimitButton }
import ./limit_words { lacking_side, limit_label }

pub view WhereItHolds(page: LessonPage, may_edit: Bool) {
  live clean = page.comparisons.filter(row => row.verdict is :clean)
  live warnings = page.comparisons.filter(row => row.verdict is :warning)

  <div class="signs" role="group" aria-label="Where it holds">
    for limit in page.limits {
      row = copy page.comparisons.first_where(it => it.circumstance_id == limit.circumstance_id)
      <LimitSign limit={limit} row={row}>
        if page.liftable_ids.has(limit.circumstance_id) { <LiftLimitButton limit={limit}/> }
      </LimitSign>
    }
    for row in @clean {
      <UnusedSign page={page} row={row} kind={:ordinary} may_edit={may_edit}/>
    }
    if @clean.is_empty() and page.limits.is_empty() {
      <div class="sign">
        <p class="eyebrow">"No divider"</p>
        <p>
          if page.evidence.supporting.is_empty() or page.evidence.contrary.is_empty() {
            "It takes at least one supporting project and one contrary project to find where a lesson stops holding."
          } else {
            "No single circumstance is a clean divider: none is in every supporting project and in no contrary one. Retired ones aren't compared."
          }
        </p>
      </div>
    }
    for row in @warnings {
      <UnusedSign page={page} row={row} kind={:exclusion} may_edit={may_edit}/>
    }
  </div>
}

// A clean divider or a warning sign. It isn't drawn once it's a limit of that kind.
view UnusedSign(page: LessonPage, row: Comparison, kind: LimitKind, may_edit: Bool) {
  limit_kind = page.limits.first_where(it => it.circumstance_id == row.circumstance_id)?.kind

  if limit_kind == kind { return }
  <div class={sign_classes(kind)}>
    <p class="eyebrow">{sign_heading(kind)}</p>
    <h3>{row.name}</h3>
    <Grounds row={row} kind={kind}/>
    if may_edit and limit_kind is none {
      <AddLimitButton lesson={page.lesson} sign={row} kind={kind}/>
    } else if may_edit {
      <small class="muted">"It can't have another limit until the one in doubt is lifted."</small>
    }
  </div>
}

table sign_classes(kind: LimitKind) -> Literal {
  :ordinary  => "sign divider supports"
  :exclusion => "sign contradicts"
}

table sign_heading(kind: LimitKind) -> Str {
  :ordinary  => "Clean divider"
  :exclusion => "Warning sign"
}

view LimitSign(limit: Limit, row: Comparison?, children: view()) {
  <div class="sign limit" class.in-doubt={limit.is_in_doubt}>
    <p class="eyebrow">{limit_heading(limit.kind, limit.is_in_doubt)}</p>
    <h3>{limit_label(limit.kind, limit.name)}</h3>
    if row is some(found) {
      if limit.is_in_doubt {
        <Exceptions row={found} kind={limit.kind}/>
      } else {
        <Grounds row={found} kind={limit.kind}/>
      }
    }
    if not limit.reason.is_blank() { <p class="note"><i>{limit.reason}</i></p> }
    <small class="muted">"Added by {limit.editor}"</small>
    children()
  </div>
}

table limit_heading(kind: LimitKind, is_in_doubt: Bool) -> Str {
  _          | true  => "Limit in doubt"
  :ordinary  | false => "Limited to"
  :exclusion | false => "Exclusion"
}

view Grounds(row: Comparison, kind: LimitKind) {
  match kind {
    :ordinary => {
      supporting = row.supporting.size.with_noun("supporting project", "supporting projects")
      contrary = row.contrary.size.with_noun("contrary project", "contrary projects")
      <p>"Present in {supporting}, and missing from {contrary}, with no exception."</p>
    }
    :exclusion => <p>"Every contrary project had it, and no supporting project did."</p>
  }
  if not row.unchecked.is_empty() {
    <p class="unchecked warning">
      "Some {lacking_side(kind)} projects were saved before this was on the list. "
      "Check them and save them again: {row.unchecked.join(", ")}."
    </p>
  }
}

view Exceptions(row: Comparison, kind: LimitKind) {
  is_exclusion = kind is :exclusion

  if row.supporting.is_empty() { <p>"No project supports the lesson now."</p> }
  if row.contrary.is_empty() { <p>"No project contradicts the lesson now."</p> }
  for mark in row.supporting.filter(it => it.has_it == is_exclusion) key mark.project_name {
    <p>"{mark.project_name} {had_or_lacked(mark)} it, yet supports the lesson."</p>
  }
  for mark in row.contrary.filter(it => it.has_it != is_exclusion) key mark.project_name {
    <p>"{mark.project_name} {had_or_lacked(mark)} it, yet contradicts the lesson."</p>
  }
}

fn had_or_lacked(mark: Mark) -> Text {
  if mark.has_it { "had" } else { "lacked" }
}

// What the evidence says about where a lesson holds.
import ../../src/dividers { Comparison }
import ../../src/lessons { LessonPage }

pub view WhereItHolds(page: LessonPage) {
  live clean = page.comparisons.filter(row => row.verdict is :clean)
  live warnings = page.comparisons.filter(row => row.verdict is :warning)

  <div class="signs" role="group" aria-label="Where it holds">
    for divider in @clean { <Divider divider={divider}/> }
    if @clean.is_empty() {
      <div class="sign">
        <p class="eyebrow">"No divider"</p>
        <p>
          if page.evidence.supporting.is_empty() or page.evidence.contrary.is_empty() {
            "It takes at least one supporting project and one contrary project to find where a lesson stops holding."
          } else {
            "No single circumstance is a clean divider: none is in every supporting project and in no contrary one."
          }
        </p>
      </div>
    }
    for warning in @warnings {
      <div class="sign contradicts">
        <p class="eyebrow">"Warning sign"</p>
        <h3>{warning.name}</h3>
        <p>"Every contrary project had it, and no supporting project did."</p>
      </div>
    }
  </div>
}

view Divider(divider: Comparison) {
  supporting = divider.supporting.size.with_noun("supporting project", "supporting projects")
  contrary = divider.contrary.size.with_noun("contrary project", "contrary projects")

  <div class="sign divider supports">
    <p class="eyebrow">"Clean divider"</p>
    <h3>{divider.name}</h3>
    <p>"Present in {supporting}, and missing from {contrary}, with no exception."</p>
    <Unchecked names={divider.unchecked}/>
  </div>
}

view Unchecked(names: [Text]) {
  if names.is_empty() { return }
  <p class="unchecked warning">
    "Check {names.join(", ")}, last saved before this circumstance was on the list."
  </p>
}

// Why a lesson is a risk to a plan, and how far its limits and its reasons can be trusted.
import ../../src/advice { Advice }
import ../../src/limits { Limit }
import ../../src/risks { Reason }
import ../../src/rows { LimitKind }
import ./limit_words { lacking_side, limit_label }

pub view Reasons(reasons: [Reason]) {
  <div class="reasons">
    <p class="eyebrow">"A risk because your plan"</p>
    <ul>
      for reason in reasons key reason.circumstance.id {
        name = reason.circumstance.name
        <li>
          <b>
            if reason.is_ticked { "has {name}" } else { "lacks {name}" }
          </b>
          if reason.is_limit {
            <span class="badge primary">
              if reason.is_ticked { "Limit · {limit_label(:exclusion, name)}" } else { "Limit" }
            </span>
          }
          <small class="muted">{reason.circumstance.meaning}</small>
        </li>
      }
    </ul>
  </div>
}

// Exclusions come last, so that "Not where" can't be read as covering an ordinary limit.
pub fn limit_labels(limits: [Limit]) -> Text {
  limits.sorted_by(it => Int(it.kind)).map(it => limit_label(it.kind, it.name)).join(", ")
}

pub view Cautions(advice: Advice, reasons: [Reason] = []) {
  doubted = advice.limits.filter(it => it.is_in_doubt)

  if not doubted.is_empty() {
    <p class="alert">"The evidence has changed, and puts in doubt: {limit_labels(doubted)}."</p>
  }
  <UncheckedSigns advice={advice} reasons={reasons} kind={:ordinary}/>
  <UncheckedSigns advice={advice} reasons={reasons} kind={:exclusion}/>
}

view UncheckedSigns(advice: Advice, reasons: [Reason], kind: LimitKind) {
  unchecked = if kind is :exclusion { advice.unchecked_warnings } else { advice.unchecked_dividers }
  names = unchecked.filter(it => is_relied_on(advice, reasons, kind, it))

  if names.is_empty() { return }
  <p class="alert warning unchecked">
    "Some {lacking_side(kind)} projects haven't been checked for: {names.join(", ")}."
  </p>
}

fn is_relied_on(advice: Advice, reasons: [Reason], kind: LimitKind, name: Str) -> Bool {
  advice.limits.any(it => it.name == name and it.kind == kind)
    or reasons.any(it => it.circumstance.name == name and it.is_ticked == (kind is :exclusion))
}

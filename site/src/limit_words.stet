// How a limit reads, wherever it appears.
import ../../src/rows { LimitKind }

pub fn limit_label(kind: LimitKind, name: Str) -> Text {
  if kind is :exclusion { "Not where: {name}" } else { name }
}

// The projects that lack the circumstance, if the evidence bears out a limit of this kind.
pub table lacking_side(kind: LimitKind) -> Str {
  :ordinary  => "contrary"
  :exclusion => "supporting"
}

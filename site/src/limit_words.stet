// How a limit reads, wherever it appears.
import ../../src/rows { LimitKind }

pub fn limit_label(kind: LimitKind, name: Str) -> Text {
  if kind is :exclusion { "Not where: {name}" } else { name }
}

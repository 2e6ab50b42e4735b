// The sectors that projects and lessons are filed under.
pub table Sector | label: Str {
  agriculture    | "Agriculture"
  education      | "Education"
  energy         | "Energy"
  finance        | "Finance"
  governance     | "Governance"
  health         | "Health"
  transport      | "Transport"
  water          | "Water"
  multisector    | "Multisector"
}

// The sectors that projects and lessons are filed under.
pub table Sector | label: Str {
  agriculture    | "Agriculture"
  education      | "Education"
  energy         | "Energy"
  finance        | "Finance"
  governance     | "Governance"
  health         | "Health"
  transport      | "Transport"
  water          | "Water"
  multisector    | "Multisector"
}

// The sectors that a planner may choose.
pub type PlanSector = Sector where it is not :multisector, "Choose a sector other than Multisector."

// The headings that the shared list of circumstances is arranged under.
pub table Theme | label: Str {
  setting       | "Setting"
  management    | "Management"
  design        | "Design"
  money         | "Money"
}

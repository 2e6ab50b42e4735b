// Either the page or the server may be the one to notice that a project's form is out of date.
pub const list_has_changed =
  "The list of circumstances has changed. Check your ticks, and save again."

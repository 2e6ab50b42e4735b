// How the page describes each role.
import ../../src/roles { Role }

pub table title(role: Role) -> Str {
  :planner   => "Planner"
  :evaluator => "Evaluator"
  :editor    => "Editor"
  :admin     => "Admin"
}

pub table duties(role: Role) -> Str {
  :planner   => "reads the book, and checks plans against it."
  :evaluator => "records projects, writes lessons and cites evidence."
  :editor    => "evaluates, keeps the list of circumstances, and sets limits."
  :admin     => "edits, and manages every account, including other admins'."
}

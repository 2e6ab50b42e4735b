// Sorts a lesson's citations into its two sides.
import ./access { Actor }
import ./account
import ./citations { Citation }
import ./dividers { is_cited }
import ./projects { ListedProject }
import ./rows { Stance }
import ./state { State }

pub data Testimony { citation: Citation, citer: Text, may_change: Bool }

// A project counts once on a side, however many people have cited it there. One that's cited both
// ways is on both sides.
pub data Case { project: ListedProject, testimonies: List<Testimony> = [] }

// Each side is in the order that its projects were cited.
pub data Evidence { supporting: List<Case>, contrary: List<Case> }

// ## What a reader is owed
// These are written in terms of the saved rows. They don't mention limits, or who is reading.

// The side has each project that's cited there once, and no other.
pub spec fn is_whole_side(db: State, lesson_id: Str, stance: Stance, cases: [Case]) -> Bool {
  (every id: Text {
    cases.any(it => it.project.id == id) == is_cited(db, lesson_id, stance, id)
  })
    and cases.all_distinct(it => it.project.id)
    and cases.size == dividers.cited_ids(db, lesson_id, stance).size
    and every case in cases { is_whole_case(db, lesson_id, stance, case) }
}

// The case has each citation of its project on this side, word for word, and no other.
pub spec fn is_whole_case(db: State, lesson_id: Str, stance: Stance, case: Case) -> Bool {
  every shown: Citation {
    case.testimonies.any(it => it.citation == shown)
      == (db.citations.row(shown.id) is some(saved)
        and is_about(saved, lesson_id, stance, case.project.id)
        and saved.finding == shown.finding)
  }
}

spec fn is_about(saved: rows.Citation, lesson_id: Str, stance: Stance, project_id: Str) -> Bool {
  saved.lesson_id == lesson_id and saved.finding.stance == stance and saved.project_id == project_id
}

// ## Gathering it

pub fn on_lesson(db: State, actor: Actor, lesson_id: Str) -> Evidence {
  Evidence {
    supporting: side(db, actor, lesson_id, :supports),
    contrary: side(db, actor, lesson_id, :contradicts),
  }
}

pub fn side(db: State, actor: Actor, lesson_id: Str, stance: Stance) -> List<Case> {
  claim if db.is_valid() { succeeds }
  claim if succeeds { is_whole_side(db, lesson_id, stance, result) }

  groups = by_project(dividers.citations_on(db, lesson_id, stance))
  project_ids = dividers.cited_ids(db, lesson_id, stance)
  cases = project_ids.map(id => {
    group = groups.get(id) else panic("a cited project has a citation")
    prove every entry in group {
      db.citations.row(entry.0) == entry.1 and is_about(entry.1, lesson_id, stance, id)
    }

    // The step above says that the group has no stray citation, and this that it misses none.
    prove every key: Text {
      if db.citations.row(key) is some(saved) and is_about(saved, lesson_id, stance, id) {
        group.has((key, saved))
      }
    }

    case = case_of(db, actor, id, group)
    prove is_whole_case(db, lesson_id, stance, case)
    case
  })

  prove every i in 0..cases.size { cases[i].project.id == project_ids[i] }
  cases
}

fn by_project(cited: [(Text, rows.Citation)]) -> Map<Text, List<(Text, rows.Citation)>> {
  claim every id: Text { result.has(id) == cited.any(it => it.1.project_id == id) }
  claim every id, group in result { group == cited.filter(it => it.1.project_id == id) }

  var groups = Map<Text, List<(Text, rows.Citation)>>()
  for done, entry in cited {
    invariant every id: Text {
      groups.has(id) == cited[..done].any(it => it.1.project_id == id)
    }

    invariant every id, group in groups {
      group == cited[..done].filter(it => it.1.project_id == id)
    }

    groups.get_or_insert(entry.1.project_id, []).push(entry)
  }

  groups
}

fn case_of(db: State, actor: Actor, project_id: Str, cited: [(Text, rows.Citation)]) -> Case {
  claim succeeds == (db.projects.row(project_id) is not none)
  claim if succeeds { result.project.id == project_id }
  claim if succeeds {
    every shown: Citation {
      result.testimonies.any(it => it.citation == shown)
        == cited.any(it => it.0 == shown.id and it.1.finding == shown.finding)
    }
  }

  Case {
    project: projects.listed(db, project_id, access.project(db, project_id).facts),
    testimonies: cited.map(((id, saved)) => Testimony {
      citation: Citation { id, finding: saved.finding },
      citer: account.name_of(db, saved.citer_id),
      may_change: actor.citation_refusal(saved) is none,
    }),
  }
}

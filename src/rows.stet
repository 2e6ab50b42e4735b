// The rows that the server saves, and their indexes. A form shows the message after each `where`.
// A circumstance's words are in share/wordings.stet, since the page works with them too.
import unicode
import server/store
import ../share/names { look_of }
import ../share/sectors { PlanSector, Sector }
import ../share/wordings { Definition, Wording }

pub type UserName = Text
  where not it.is_blank() and it.char_count() <= 100, "Enter a name of up to 100 characters."

// A `look` index finds the names that a new one could pass for. It can't be unique, or an older
// book that has lookalikes wouldn't open, so the mutations check it. Circumstances and projects
// also have a `name` index, which counts fewer names as the same. Every book has kept to that one,
// so it's unique, and it's what puts their lists in alphabetical order.
pub data NameIndexes { look: store.Index<Text> }

pub NameIndexes is store.Indexes<Text, UserName> {
  fn add_keys(edit self, _id: Text, name: UserName) { @look.add(look_of(name)) }
}

// ## Circumstances

// A retired circumstance is no longer offered, but stays on the projects that have it.
// `offered_since` is when it was added, or was last given a new name or meaning or brought back.
pub data Circumstance { wording: Wording, offered_since: Moment, is_retired: Bool = false }

pub data CircumstanceIndexes { name: store.Index<Text>, look: store.Index<Text> }

pub CircumstanceIndexes is store.Indexes<Text, Circumstance> {
  fn add_keys(edit self, _id: Text, circumstance: Circumstance) {
    @name.add_unique(unicode.name_key(circumstance.wording.name))
    @look.add(look_of(circumstance.wording.name))
  }
}

// ## Projects

pub type ProjectName = Text
  where not it.is_blank() and it.char_count() <= 100, "Enter a name of up to 100 characters."

pub type Country = Text
  where not it.is_blank() and it.char_count() <= 60,
    "Enter a country or a region, in up to 60 characters."

pub type Year = Int where 1900 <= it <= 9999, "Enter the year in full, such as 2019."
pub type Prose = Text where it.char_count() <= 2_000, "Keep this to 2,000 characters."

pub data Facts {
  name: ProjectName,
  country: Country,
  sector: Sector,
  finished_in: Year,
  summary: Prose,
  circumstance_ids: List<Text>,
}

pub data Project { recorder_id: Text, facts: Facts, saved_at: Moment }

pub fn Project.has(self, circumstance_id: Str) -> Bool {
  @facts.circumstance_ids.has(circumstance_id)
}

pub data ProjectIndexes {
  name: store.Index<Text>,
  look: store.Index<Text>,
  circumstance: store.Index<Text>,
}

pub ProjectIndexes is store.Indexes<Text, Project> {
  fn add_keys(edit self, _id: Text, project: Project) {
    claim every key: Text {
      @circumstance.has(key) == ((old @circumstance).has(key) or project.has(key))
    }

    @name.add_unique(unicode.name_key(project.facts.name))
    @look.add(look_of(project.facts.name))
    for done, id in project.facts.circumstance_ids {
      invariant every key: Text {
        @circumstance.has(key)
          == ((old @circumstance).has(key) or project.facts.circumstance_ids[..done].has(key))
      }

      @circumstance.add(id)
    }
  }
}

// ## Lessons

pub type Claim = Text
  where not it.is_blank() and it.char_count() <= 160, "State the lesson in up to 160 characters."

pub data Statement { claim: Claim, sector: Sector, reasoning: Prose }
pub data Lesson { author_id: Text, statement: Statement, written_at: Moment }

// ## Citations

pub type Stance = supports | contradicts

pub type Note = Text
  where not it.is_blank() and it.char_count() <= 1_000, "Say why, in up to 1,000 characters."

pub data Finding { stance: Stance, note: Note }

pub data Citation { lesson_id: Text, project_id: Text, citer_id: Text, finding: Finding }

pub data CitationIndexes {
  lesson: store.Index<Text>,
  project: store.Index<Text>,
  entry: store.Index<(Text, Text, Text)>,  // Each person cites a project once on a lesson.
}

pub CitationIndexes is store.Indexes<Text, Citation> {
  fn add_keys(edit self, _id: Text, citation: Citation) {
    @lesson.add(citation.lesson_id)
    @project.add(citation.project_id)
    @entry.add_unique((citation.lesson_id, citation.project_id, citation.citer_id))
  }
}

// ## Limits

pub type Reason = Text where it.char_count() <= 500, "Keep this to 500 characters."

// A lesson holds only where an ordinary limit's circumstance is, and not where an exclusion's is.
pub type LimitKind = ordinary | exclusion

// Its key is the lesson's id and the circumstance's.
pub data Limit { editor_id: Text, reason: Reason, kind: LimitKind = :ordinary }

pub data LimitIndexes { circumstance: store.Index<Text> }

pub LimitIndexes is store.Indexes<(Text, Text), Limit> {
  fn add_keys(edit self, key: (Text, Text), _limit: Limit) { @circumstance.add(key.1) }
}

// ## History

// A deed has names and not ids, so that it still makes sense when what it names has gone.
pub type Deed =
  | wrote
  | reworded(was: Text)
  | changed_reasoning(was: Text)
  | changed_sector(was: Sector)
  | cited(project: Text, stance: Stance)
  | revised(project: Text, was: Finding)
  | withdrew(project: Text, was: Finding)
  | corrected(project: Text, gained: List<Text>, lost: List<Text>)
  | limited(circumstance: Text)
  | lifted(circumstance: Text)
  | retired(circumstance: Text)
  | brought_back(circumstance: Text)
  | excluded(circumstance: Text)
  | lifted_exclusion(circumstance: Text)

// Its key is the lesson's id and its own.
pub data Event { actor_id: Text, at: Moment, deed: Deed }

// ## Plans

pub type PlanName = Text
  where not it.is_blank() and it.char_count() <= 60, "Enter a name of up to 60 characters."

// Its key is the planner's id and its own. `definitions` says what its ticks stood for when it was
// saved, and is empty in a plan from before those were kept.
pub data Plan {
  name: PlanName,
  circumstance_ids: List<Text>,
  definitions: List<Definition> = [],
  sector: PlanSector? = none,
}

// ## Answers

pub type AnswerText = Text
  where not it.is_blank() and it.char_count() <= 1_000, "Answer in up to 1,000 characters."

// What a planner was shown of a risk. Its reasons and its citations can be of any length, so they
// go by their digests, and an answer always fits in a request.
pub data Basis { claim: Text, reasons_digest: Text, citations_digest: Text }

// Its key is the planner's id, the plan's and the lesson's. It outlives its lesson, so that an
// author is never held up by one.
pub data Answer { text: AnswerText, basis: Basis }

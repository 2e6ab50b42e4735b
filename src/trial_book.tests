// A book of three lessons, for the scenes about exclusions, sectors, risks and answers.
import calls { Edit }
import test_tabs { BrowserTab }
import server/scenarios { TestClient }
import ../share/sectors { Sector }
import ./account { joined }
import ./circumstances { add_circumstance }
import ./citations { cite_project }
import ./limits { add_limit }
import ./people { invited }
import ./projects { facts_of, record_facts, set_circumstances }
import ./rows { Facts, LimitKind, Statement }
import ./lessons

// Ann and Ed are editors, Bo is an evaluator, and Pat is a planner. Ann wrote each lesson and its
// supporting citations, and Bo the contrary ones.
pub data TrialBook {
  ann: TestClient,
  ed: TestClient,
  bo: TestClient,
  pat: TestClient,
  ids: Map<Text, Text> = Map(),  // of the circumstances, projects and lessons, by name or claim
}

pub fn TrialBook.new() -> TrialBook {
  var book = TrialBook {
    ann: invited("Ann", :editor).0,
    ed: invited("Ed", :editor).0,
    bo: invited("Bo", :evaluator).0,
    pat: joined("pat"),
  }

  for name in ["Rural", "Locally run", "Private operator", "Staged"] {
    book.ids[name] = add_circumstance(book.ed, name)
  }

  book.record("Wells", :water, ["Rural", "Locally run"])
  book.record("Springs", :water, ["Rural", "Staged"])
  book.record("Pumps", :water, ["Rural", "Private operator"])
  book.record("Taps", :water, ["Private operator"])
  book.record("Roads", :transport, ["Staged"])
  book.record("Bridges", :transport, ["Staged"])
  book.record("Ferry", :transport, ["Rural"])
  book.record("Port", :transport, [])
  book.write("Fees", :water, ["Wells", "Springs"], ["Pumps", "Taps"])
  book.write("Stages", :transport, ["Roads", "Bridges"], ["Ferry", "Port"])
  book.write("Training", :water, ["Wells"], ["Taps"])
  book
}

pub fn TrialBook.id(self, name: Str) -> Text { @ids.get(name) else panic("not in the book") }

pub fn TrialBook.record(edit self, name: Str, sector: Sector, had: [Str]) {
  @ids[name] = record_facts(@bo, Facts { ..facts_of(name, had.map(it => @id(it))), sector })
}

pub fn TrialBook.write(edit self, text: Str, sector: Sector, supporting: [Str], contrary: [Str]) {
  id = @ann.send(Server.lessons.write(Statement { claim: text, sector, reasoning: "" }))
  for it in supporting {
    _ = cite_project(@ann, id, @id(it), :supports, "It held in {it}.")
  }

  for it in contrary {
    _ = cite_project(@bo, id, @id(it), :contradicts, "It failed in {it}.")
  }

  @ids[text] = id
}

pub fn TrialBook.refile(self, lesson: Str, sector: Sector) {
  seen = @ann.send(Server.lessons.one(@id(lesson))).lesson.statement
  _ = @ann.send(Server.lessons.revise(@id(lesson), Edit.of(seen, Statement { ..seen, sector })))
}

pub fn TrialBook.limit(self, lesson: Str, circumstance: Str, kind: LimitKind) {
  add_limit(@ed, @id(lesson), @id(circumstance), kind: kind)
}

pub fn TrialBook.correct(self, project: Str, had: [Str]) {
  set_circumstances(@ed, @id(project), had.map(it => @id(it)))
}

// Opens the planner's screen for Pat, with no sector.
pub fn TrialBook.plan(self) -> BrowserTab {
  tab = @pat.open_tab("/plan")
  for name in ["Rural", "Locally run", "Private operator"] { tab.click(name) }
  tab
}

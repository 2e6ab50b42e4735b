// A book of three lessons, in which everything goes by a short name. Most scenes start from it.
import calls { Edit, ExportCall, Seen }
import test_tabs { BrowserTab, css }
import server/scenarios { TestClient, wait }
import ../../share/sectors { Sector }
import ../../share/wordings { Definition }
import ../book
import ../citations { Citation }
import ../lessons
import ../plans
import ../projects
import ../roles { Role }
import ../rows { Facts, Finding, LimitKind, Statement }
import ../ticking
import ./accounts { invited, joined }
import ./actions {
  add_circumstance, add_limit, cite_project, facts_of, look_at, record_facts, set_circumstances,
  withdraw_citation,
}
import ./screens { history_shown }

// Ed is an editor, Bo an evaluator, and Pat a planner. Ann, who is usually an editor, wrote each
// lesson and its supporting citations, and Bo the contrary ones.
pub data TrialBook {
  ann: TestClient,
  ed: TestClient,
  bo: TestClient,
  pat: TestClient,
  ids: Map<Text, Text> = Map(),  // of the circumstances, projects and lessons, by name or claim
  first_history_sizes: Map<Text, Int> = Map(),  // once each lesson had been written and cited
}

pub fn TrialBook.new(author_role: Role = :editor) -> TrialBook {
  var book = TrialBook {
    ann: invited("Ann", author_role).0,
    ed: invited("Ed", :editor).0,
    bo: invited("Bo", :evaluator).0,
    pat: joined("pat"),
  }

  for name in ["Rural", "Locally run", "Private operator", "Staged"] { book.add(name) }

  book.record("Wells", :water, ["Rural", "Locally run"])
  book.record("Springs", :water, ["Rural", "Staged"])
  book.record("Pumps", :water, ["Rural", "Private operator"])
  book.record("Taps", :water, ["Private operator"])
  book.record("Roads", :transport, ["Staged"])
  book.record("Bridges", :transport, ["Staged"])
  book.record("Ferry", :transport, ["Rural"])
  book.record("Port", :transport, [])
  book.write("Fees", :water, ["Wells", "Springs"], ["Pumps", "Taps"])
  book.write("Stages", :transport, ["Roads", "Bridges"], ["Ferry", "Port"])
  book.write("Training", :water, ["Wells"], ["Taps"])
  book
}

// Ann is only an evaluator here. Metered is on the list too, and is newer than every project.
pub fn TrialBook.with_metered() -> TrialBook {
  var book = TrialBook(author_role: :evaluator)
  wait(1m)
  book.add("Metered")
  book
}

pub fn TrialBook.id(self, name: Str) -> Text { @ids.get(name) else panic("not in the book") }

// ## Changing the book

pub fn TrialBook.add(edit self, circumstance: Str) {
  @ids[circumstance] = add_circumstance(@ed, circumstance)
}

pub fn TrialBook.record(edit self, name: Str, sector: Sector, had: [Str]) {
  @ids[name] = record_facts(@bo, Facts { ..facts_of(name, had.map(it => @id(it))), sector })
}

pub fn TrialBook.write(edit self, text: Str, sector: Sector, supporting: [Str], contrary: [Str]) {
  id = @ann.send(Server.lessons.write(Statement { claim: text, sector, reasoning: "" }))
  for it in supporting {
    _ = cite_project(@ann, id, @id(it), :supports, "It held in {it}.")
  }

  for it in contrary {
    _ = cite_project(@bo, id, @id(it), :contradicts, "It failed in {it}.")
  }

  @ids[text] = id
  @first_history_sizes[text] = @ann.send(Server.lessons.one(id)).history.size
}

pub fn TrialBook.refile(self, lesson: Str, sector: Sector) {
  seen = @ann.send(Server.lessons.one(@id(lesson))).lesson.statement
  _ = @ann.send(Server.lessons.revise(@id(lesson), Edit.of(seen, Statement { ..seen, sector })))
}

pub fn TrialBook.limit(self, lesson: Str, circumstance: Str, kind: LimitKind) {
  add_limit(@ed, @id(lesson), @id(circumstance), kind: kind)
}

pub fn TrialBook.correct(self, project: Str, had: [Str]) {
  set_circumstances(@ed, @id(project), had.map(it => @id(it)))
}

fn TrialBook.citation(self, lesson: Str, project: Str) -> Citation {
  found = @bo.send(Server.lessons.one(@id(lesson))).evidence
  cases = found.supporting + found.contrary
  case = cases.first_where(it => it.project.id == @id(project)) else panic("not cited")
  case.testimonies[0].citation
}

pub fn TrialBook.revise(self, citer: TestClient, lesson: Str, project: Str, note: Str) {
  was = @citation(lesson, project)
  change = Edit.of(was.finding, Finding { ..was.finding, note })
  _ = citer.send(Server.citations.revise(look_at(citer, @id(project)), was.id, change))
}

pub fn TrialBook.withdraw(self, citer: TestClient, lesson: Str, project: Str) {
  withdraw_citation(citer, @citation(lesson, project))
}

pub fn TrialBook.contradict(self, lesson: Str, project: Str, note: Str) {
  _ = cite_project(@bo, @id(lesson), @id(project), :contradicts, note)
}

// The call that saves these boxes from "Tick projects", which showed the circumstance by this name.
pub fn TrialBook.saving(self, name: Str, ticked: [Str], unticked: [Str] = []) -> ExportCall<Int> {
  var boxes = Map.of(ticked, it => (@id(it), true))
  for it in unticked { boxes[@id(it)] = false }
  Server.ticking.save(Seen.of(Definition { id: @id(name), name, meaning: "" }), boxes)
}

// ## Reading it

pub fn TrialBook.projects_with(self, name: Str) -> List<Text> {
  @pat.send(Server.projects.list()).filter(it => it.circumstances.has(name)).map(it => it.name)
}

// Each lesson's clean dividers, and then its warning signs.
pub fn TrialBook.signs(self) -> List<Text> {
  @pat.send(Server.book.contents())
    .map(it => {
      "{it.lesson.statement.claim}: {it.unused_dividers.join(", ")}; {it.unused_warnings.join(", ")}"
    })
    .sorted()
}

// What has been added to the lesson's history since it was written and cited, in alphabetical
// order.
pub fn TrialBook.later_history(self, lesson: Str) -> List<Text> {
  tab = @pat.open_tab("/lessons/{@id(lesson)}")
  tab.click("History")
  lines = history_shown(tab)
  lines[..lines.size - @first_history_sizes[lesson]].sorted()
}

// ## Pat's plan

// Saves Pat's ticks, and returns the plan's id.
pub fn TrialBook.save_plan(self, planner: TestClient, name: Str = "Northern wells") -> Text {
  ticked = ["Locally run", "Private operator", "Rural"].map(it => Definition {
    id: @id(it),
    name: it,
    meaning: "",
  })

  planner.send(Server.plans.save(Seen.of(ticked), none, name))
}

// Opens the planner's screen for Pat, with no sector.
pub fn TrialBook.plan(self) -> BrowserTab {
  tab = @pat.open_tab("/plan")
  for name in ["Rural", "Locally run", "Private operator"] { tab.click(name) }
  tab
}

pub const answer_field = "How does your design deal with it?"
pub const contract = "The contract ties pay to repairs"

// Pat saves their plan there, and answers Fees with `contract`.
pub fn TrialBook.answered_plan(self) -> BrowserTab {
  tab = @plan()
  expect tab.count(css(".answer")) == 0
  tab.type("Plan's name", "Northern wells")
  tab.click("Save these ticks")
  expect tab.is_visible("0 of 2 risks answered")
  tab.click("Answer Fees")
  tab.type(answer_field, contract)
  tab.click("Save the answer")
  tab
}

// A small book of invented projects, for scenes and screenshots.
import server/scenarios { TestClient }
import ../../share/sectors { Sector }
import ../book
import ../circumstances
import ../lessons
import ../projects
import ../rows { Facts, Statement }
import ./accounts { invited }
import ./actions { cite_project, record_facts }

// Amara and Bruno are evaluators, and Edith is an editor.
pub data SampleBook { amara: TestClient, bruno: TestClient, edith: TestClient }

pub fn SampleBook.new() -> SampleBook {
  sample = SampleBook {
    amara: invited("Amara", :evaluator).0,
    bruno: invited("Bruno", :evaluator).0,
    edith: invited("Edith", :editor).0,
  }

  sample.edith.send(Server.circumstances.add_suggested())
  sample.record_projects()
  sample.write_about_fees()
  sample.write_other_lessons()
  sample
}

// Each of these three finds an id by the start of a name or a claim.

pub fn SampleBook.circumstance(self, start: Str) -> Text {
  list = @amara.send(Server.circumstances.list())
  list.first_where(it => it.wording.name.starts_with(start))?.id else panic("not listed")
}

pub fn SampleBook.project(self, start: Str) -> Text {
  list = @amara.send(Server.projects.list())
  list.first_where(it => it.name.starts_with(start))?.id else panic("not recorded")
}

pub fn SampleBook.lesson(self, start: Str) -> Text {
  list = @amara.send(Server.book.contents())
  list.first_where(it => it.lesson.statement.claim.starts_with(start))?.lesson.id
    else panic("not written")
}

fn SampleBook.record_projects(self) {
  @record("Mzimba Boreholes", "Malawi", :water, 2019, [
    "Rural", "Locally run", "Training", "Local spare",
  ])
  @record("Kaski Hill Springs", "Nepal", :water, 2017, [
    "Rural", "Locally run", "Built in", "Local spare",
  ])
  @record("Sacaba Town Mains", "Bolivia", :water, 2021, [
    "Locally run", "Steady", "Built in", "Local spare",
  ])
  @record("Tahoua Solar Pumps", "Niger", :water, 2020, ["Rural", "Fragile", "Private"])
  @record("Beira Standpipes", "Mozambique", :water, 2018, ["Private", "Steady", "Local spare"])
  @record("Sylhet Feeder Roads", "Bangladesh", :transport, 2022, ["Rural", "Built in", "Upkeep"])
  @record("Kivu Market Roads", "DR Congo", :transport, 2016, ["Rural", "Fragile", "Built in"])
  @record("Turkana Mini-grids", "Kenya", :energy, 2023, ["Rural", "Locally run", "Training"])
}

fn SampleBook.record(self, name: Str, country: Str, sector: Sector, finished_in: Int, had: [Str]) {
  circumstance_ids = had.map(start => @circumstance(start))
  summary = "A five-year {sector.name} loan to {country}, visited three years after it closed."
  facts = Facts { name, country, sector, finished_in, summary, circumstance_ids }
  _ = record_facts(@amara, facts)
}

fn SampleBook.write_about_fees(self) {
  fees = @write(
    "User fees improve upkeep",
    :water,
    "A small fee pays for repairs, and people who pay complain sooner when something breaks.",
  )
  @support(fees, "Mzimba", "Nine pumps in ten still worked after five years.")
  @support(fees, "Kaski", "Fees paid a caretaker in every ward, and leaks were mended in days.")
  @support(fees, "Sacaba", "The cooperative replaced both pumps from its own reserve.")
  @contradict(fees, "Tahoua", "Fees went to the capital, and repairs took four months.")
  @contradict(fees, "Beira", "Fees doubled, yet a third of the taps were dry at our visit.")
}

fn SampleBook.write_other_lessons(self) {
  stages = @write(
    "Building in stages keeps costs within budget",
    :multisector,
    "Each stage corrects the estimates for the next.",
  )
  @support(stages, "Sylhet", "The last stage cost 11% less per kilometer than the first.")
  @support(stages, "Kaski", "It closed 3% under budget.")
  @contradict(stages, "Kivu", "Contractors left between stages, and charged again to return.")

  training = @write("Training local mechanics shortens breakdowns", :energy, "")
  @support(training, "Mzimba", "A typical repair took two days, down from three weeks.")
  @support(training, "Turkana", "Village technicians cleared most faults the same day.")

  _ = @write("Published tariffs cut informal payments", :governance, "")
}

fn SampleBook.write(self, text: Str, sector: Sector, reasoning: Str) -> Text {
  @amara.send(Server.lessons.write(Statement { claim: text, sector, reasoning }))
}

fn SampleBook.support(self, lesson_id: Str, project: Str, note: Str) {
  _ = cite_project(@amara, lesson_id, @project(project), :supports, note)
}

pub fn SampleBook.contradict(self, lesson_id: Str, project: Str, note: Str = "It didn't hold.") {
  _ = cite_project(@bruno, lesson_id, @project(project), :contradicts, note)
}

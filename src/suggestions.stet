// The circumstances that an editor can start a new book's list from.
import ../share/themes { Theme }
import ../share/wordings { CircumstanceName, Meaning, Wording }

pub const circumstances: List<Wording> = [
  under(:setting, "Rural", "Most of the people served live outside towns."),
  under(:setting, "Fragile or conflict-affected", "Unrest or weak government disrupted the work."),
  under(:setting, "Steady cash incomes", "Most households earn cash all through the year."),
  under(:management, "Locally run", "A community or local body makes the daily decisions."),
  under(:management, "Private operator", "A firm runs the service under a contract."),
  under(:management, "Independent audits", "Someone outside the project checked its accounts."),
  under(:design, "Built in stages", "Each stage was in use before the next was designed."),
  under(:design, "Training included", "Staff or users were trained as part of the project."),
  under(:design, "Local spare parts", "Parts and supplies are sold within a day's travel."),
  under(:money, "Local co-payment", "Users or their council paid part of the cost of building."),
  under(:money, "Upkeep budget", "Money for upkeep was set aside before the project closed."),
]

fn under(theme: Theme, name: CircumstanceName, meaning: Meaning) -> Wording {
  Wording { name, meaning, theme }
}

// A limit is only saved on the words that its editor was shown, and while the evidence bears it
// out.
import test_tabs { BrowserTab, css }
import server/scenarios { becomes_true, wait }
import ../share/wordings { Wording }
import ./lessons
import ./main { play }
import ./projects
import ./rows { Facts, LimitKind }
import ./helpers/accounts { invited, signed_in }
import ./helpers/actions {
  add_circumstance, correct_project, reword_circumstance, reword_lesson, set_circumstances,
  write_divided_lesson,
}
import ./helpers/list_changes { ListChange, change_list }
import ./helpers/sample_book { SampleBook }
import ./helpers/screens { comparisons_shown }
import ./helpers/trial_book { TrialBook }

with scenarios, test_tabs

const reason_field = "Why would it matter? (optional)"
const reason = "Meters let fees be collected"

// Metered divides Fees, and the admin has typed a reason for making it a limit of this kind.
data Limiting { book: TrialBook, tab: BrowserTab, metered: Text, kind: LimitKind }

fn Limiting.new(kind: LimitKind) -> Limiting {
  book = TrialBook()
  metered = add_circumstance(book.ed, "Metered")
  tab = signed_in("admin").open_tab("/")
  limiting = Limiting { book, tab, metered, kind }
  limiting.set_ticks(true)
  limiting.tab.visit("/lessons/{limiting.book.id("Fees")}")
  limiting.tab.click(
    if kind is :exclusion { "Make Metered an exclusion" } else { "Make Metered a limit" }
  )
  limiting.tab.type(reason_field, reason)
  limiting
}

fn Limiting.set_ticks(self, is_ticked: Bool) {
  for name in if @kind is :exclusion { ["Pumps", "Taps"] } else { ["Wells", "Springs"] } {
    correct_project(@book.ed, @book.id(name), facts => {
      var circumstance_ids = facts.circumstance_ids.filter(it => it != @metered)
      if is_ticked { circumstance_ids.push(@metered) }
      Facts { ..facts, circumstance_ids }
    })
  }
}

// A circumstance can only be reworded while no project has it.
fn Limiting.reword(self, change: ListChange) {
  @set_ticks(false)
  change_list(@book.ed, change)
  @set_ticks(true)
}

fn Limiting.page(self) -> lessons.LessonPage { @book.ed.send(Server.lessons.one(@book.id("Fees"))) }

fn Limiting.saved(self) -> List<(Text, LimitKind, Text, Text)> {
  @page().limits.map(it => (it.name, it.kind, it.reason, it.editor))
}

test "a limit doesn't land on a circumstance that was reworded while its editor was offline" {
  play(() => {
    limiting = Limiting(:ordinary)
    tab = limiting.tab
    tab.set_network(:offline)
    limiting.reword(:rename("Metered", "Solar"))
    history = limiting.page().history
    tab.click("Add the limit")
    tab.set_network(:ok)
    wait(20s)
    expect limiting.saved().is_empty() and limiting.page().history == history
    expect tab.texts(css("dialog h2")) == ["Limit this lesson to “Solar”?"]
    expect tab.texts(css("dialog .alert"))
      == ["“Metered” has been reworded as “Solar” since you opened this."]
    expect tab.value(reason_field) == reason

    tab.click("Add the limit")
    expect limiting.saved() == [("Solar", :ordinary, reason, "Admin")]
  })
}

const changes: List<ListChange> = [
  :rename("Metered", "Solar"), :redefine("Metered", "By the litre."), :move("Metered", :money),
]

type Timing = back_before_the_press | back_after_it | back_long_after_it | on_its_way

test "one press is stopped just when the name or the meaning isn't what the dialog opened with" {
  set_time_limit(5m)
  play(() => {
    limiting = Limiting(each(LimitKind.all))
    (tab, change, timing) = (limiting.tab, each(changes), each(Timing.all))
    tab.set_network(if timing is :on_its_way { :late_request(5s) } else { :offline })
    if timing is :on_its_way { tab.click("Add the limit") }
    limiting.reword(change)
    history = limiting.page().history
    if timing is :back_after_it | :back_long_after_it { tab.click("Add the limit") }
    if timing is :back_long_after_it { wait(2m) }
    tab.set_network(:ok)
    wait(1m)
    if timing is :back_before_the_press | :back_long_after_it { tab.click("Add the limit") }

    name = if change is :rename(_, _) { "Solar" } else { "Metered" }
    if change is not :move(_, _) {
      expect limiting.saved().is_empty() and limiting.page().history == history
      expect tab.has_text(css("dialog h2"), name) and tab.count(css("dialog .form-error")) == 1
      expect tab.count(css("dialog .alert")) == 1 and tab.value(reason_field) == reason
      expect tab.has_text(css("dialog"), "By the litre.") == (change is :redefine(_, _))
      tab.click("Add the limit")
    }

    expect limiting.saved() == [(name, limiting.kind, reason, "Admin")]
  })
}

test "a new claim and new words together stop only one press" {
  play(() => {
    (ed, _) = invited("Ed", :editor)
    (fees, local) = write_divided_lesson(ed, ed)
    wells = copy ed.send(Server.projects.list())[1].id
    tab = signed_in("admin").open_tab("/lessons/{fees}")
    tab.click("Make Locally run a limit")
    tab.set_network(:offline)
    reword_lesson(ed, fees, "Fees harm")
    set_circumstances(ed, wells, [])
    reword_circumstance(ed, local, it => Wording { ..it, name: "State run" })
    set_circumstances(ed, wells, [local])
    tab.set_network(:ok)
    wait(each(0s, 1m))
    for saved_count in [0, 1] {
      tab.click("Add the limit")
      expect ed.send(Server.lessons.one(fees)).limits.size == saved_count
    }
  })
}

test "a limit is refused if contrary evidence overtakes it on the way to the server" {
  play(() => {
    book = SampleBook()
    fees = book.lesson("User fees")
    tab = book.edith.open_tab("/lessons/{fees}")
    tab.click("Make Locally run a limit")
    tab.set_network(:late_request(5s))
    tab.click("Add the limit")
    book.contradict(fees, "Turkana")
    expect becomes_true(20s, () => tab.has_text(css("body"), "isn't a clean divider now"))
    wait(1m)
    expect book.edith.send(Server.lessons.one(fees)).limits.is_empty()
  })
}

test "the dialog closes if the page learns that its circumstance no longer divides the lesson" {
  play(() => {
    book = TrialBook()
    tab = book.ed.open_tab("/lessons/{book.id("Stages")}")
    tab.click("Make Staged a limit")
    expect tab.count(css("dialog")) == 1
    book.contradict("Stages", "Springs", "Here too.")
    wait(20s)
    expect tab.count(css("dialog")) == 0 and tab.is_visible("No divider")
    expect book.ed.send(Server.lessons.one(book.id("Stages"))).limits.is_empty()
    tab.click("Side by side")
    expect comparisons_shown(tab)[0] == "Staged | 2 of 2 | 1 of 3 | Near miss Springs has it"
  })
}

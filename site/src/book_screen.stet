// The first screen, which lists every lesson with the balance of its evidence.
import text_search
import widgets/tabs
import ../../share/sectors { Sector }
import ../../src/account
import ../../src/book { Entry }
import ./balance { Balance }
import ./layout { Shell }
import ./lesson_forms { NewLessonDialog }
import ./limit_words { limit_label }

table Shelf | label: Str {
  whole     | "All"
  contested | "With exceptions"
  limited   | "Limited"
  waiting   | "For an editor"
}

fn Shelf.holds(self, entry: Entry) -> Bool {
  match self {
    :whole => true
    :contested => entry.contrary > 0
    :limited => not entry.limits.is_empty()
    :waiting => not entry.unused_dividers.is_empty()
      or not entry.unused_warnings.is_empty()
      or entry.limits.any(it => it.is_in_doubt)
  }
}

fn is_found(entry: Entry, search: Str, sector: Sector?) -> Bool {
  statement = entry.lesson.statement
  limit_names = entry.limits.map(it => it.name).join(" ")
  text = "{statement.claim} {statement.reasoning} {entry.lesson.author} {limit_names}"
  (sector is none or sector == statement.sector)
    and search.words().all(word => text_search.contains(text, word))
}

view BookScreen(
  edit search: Text = "",
  edit sector: Sector? = none,
  edit shelf: Shelf = :whole,
) at "/" in Shell {
  live me = await Server.account.me()
  live entries = await Server.book.contents()
  live found = @entries.filter(entry => is_found(entry, @search, @sector))
  var is_writing = false

  <header>
    <hgroup>
      <h1>"The book of lessons"</h1>
      <p>"Each claim, with the finished projects that bear it out and those that don't."</p>
    </hgroup>
    if @me.may_evaluate {
      <button class="primary" on.click={@is_writing = true}>"Write a lesson"</button>
    }
  </header>
  if @is_writing { <NewLessonDialog on.close={@is_writing = false}/> }
  if @entries.is_empty() {
    <FirstSteps/>
    return
  }
  <div class="filters">
    <tabs.Tabs
      id="shelves"
      aria-label="Kinds of lesson"
      items={Shelf.all}
      selected={@shelf}
      on.select={@shelf = value}
    >
      view label(tab) { "{tab.label} ({@found.count(entry => tab.holds(entry))})" }
    </tabs.Tabs>
    <div class="finder">
      <input
        type="search"
        aria-label="Search"
        placeholder="Search the lessons"
        value={edit @search}
      />
      <select aria-label="In sector" value={edit @sector}>
        <option value="">"Every sector"</option>
        for choice in Sector.all { <option value={choice.name}>{choice.label}</option> }
      </select>
    </div>
  </div>
  <tabs.Panel id="shelves">
    <EntryList entries={@found.filter(entry => @shelf.holds(entry))}/>
  </tabs.Panel>
}

view EntryList(entries: [Entry]) {
  live longest = entries.map(entry => max(entry.supporting, entry.contrary)).max() else 0

  if entries.is_empty() { <p class="empty">"No lesson matches."</p> }
  for entry in entries key entry.lesson.id {
    lesson = entry.lesson
    <article>
      <div class="words">
        <h2><a href="/lessons/{lesson.id}">{lesson.statement.claim}</a></h2>
        <div class="row">
          <small class="muted">"{lesson.statement.sector.label} · {lesson.author}"</small>
          <Standing entry={entry}/>
        </div>
      </div>
      <Balance supporting={entry.supporting} contrary={entry.contrary} longest={@longest}/>
    </article>
  }
}

view Standing(entry: Entry) {
  for limit in entry.limits {
    label = limit_label(limit.kind, limit.name)
    if limit.is_in_doubt {
      <span class="badge warning">"Limit in doubt: {label}"</span>
    } else if limit.kind is :exclusion {
      <span class="badge primary">{label}</span>
    } else {
      <span class="badge primary">"Limited to: {label}"</span>
    }
  }
  for name in entry.unused_dividers { <span class="badge supports">"Clean divider: {name}"</span> }
  for name in entry.unused_warnings {
    <span class="badge contradicts">"Warning sign: {name}"</span>
  }
  for name in entry.unchecked_dividers + entry.unchecked_warnings {
    <span class="badge warning unchecked">"Not fully checked: {name}"</span>
  }
  if entry.limits.is_empty() and entry.unused_dividers.is_empty() {
    <span class="badge">{undivided_standing(entry.supporting > 0, entry.contrary > 0)}</span>
  }
}

table undivided_standing(is_supported: Bool, is_contradicted: Bool) -> Str {
  false | false => "No evidence yet"
  true  | false => "No exceptions yet"
  false | true  => "Only contrary evidence"
  true  | true  => "No clean divider"
}

view FirstSteps() {
  <div class="card stack">
    <h2>"The book is empty"</h2>
    <ol>
      <li>"An editor starts the shared list of "<a href="/circumstances">"circumstances"</a>"."</li>
      <li>
        "Evaluators record finished "
        <a href="/projects">"projects"</a>
        ", write lessons, and cite projects for and against them."
      </li>
      <li>"When one circumstance separates the two sides, an editor can make it a limit."</li>
    </ol>
  </div>
}

// A new or changed name of a person, a project, a circumstance or a plan has to be plain, and can't
// look like another of its kind.
import calls { CallError, Edit, Seen }
import tasks
import test_tabs { css, open_tab }
import unicode
import server/backend { fake_user }
import server/saved_state
import server/scenarios { TestClient, anonymous, checkpoint, wait }
import ../share/joining { anyone_may_join }
import ../share/wordings { Wording }
import ./account
import ./circumstances
import ./main { play }
import ./people
import ./plans
import ./projects
import ./reset
import ./roles { Role }
import ./rows { Facts }
import ./state { State }
import ./helpers/accounts { id_of, invited, mailed_code, post_join_as, signed_in }
import ./helpers/actions { add_circumstance, correct_project, facts_of, record_project, ticks }
import ./helpers/list_changes { change_list }
import ./helpers/saved_rows { circumstance, fees_state, project }
import ./helpers/trial_book { TrialBook }

// What can be typed or pasted into a name without changing how it looks.
const gaps: List<Text> = [" ", "  ", "\u{a0}", "\u{202f}"]
const unseen: List<Text> = ["\u{ad}", "\u{200b}", "\u{200d}", "\u{200e}", "\u{2060}", "\u{fe0f}"]

data Insertion { place: u8, choice: u8 }
type Insertions = List<Insertion> where it.size <= 8

fn disguised(name: Str, gap: u8, insertions: [Insertion]) -> Text {
  var pieces = name.bytes.map(c => if c == ' ' { gaps[gap % gaps.size] } else { "{Char(c)}" })
  for it in insertions {
    pieces.insert(it.place % (pieces.size + 1), unseen[it.choice % unseen.size])
  }

  pieces.join("")
}

fn wording_of(name: Str) -> Wording { Wording { name, meaning: "", theme: :setting } }

test "no circumstance, project or plan gets a name that looks like another's" (
  gap: u8,
  insertions: Insertions,
) {
  var db = State {}, tx = saved_state.fake_tx("ed", Clock.now(), Role.editor.rank())
  (name, twin, other) = ("Hill farms", disguised("Hill farms", gap, insertions), "Hillfarms")

  seen = Seen.of(circumstances.all(db))
  _ = projects.record(edit db, edit tx, seen, facts_of(twin, []))
  project_id = projects.record(edit db, edit tx, seen, facts_of(other, []))
  correction = Edit.of(facts_of(other, []), facts_of(name, []))
  expect projects.record(edit db, edit tx, seen, facts_of(name, [])) fails CallError(e)
    and e.field == "name"
  expect projects.correct(edit db, edit tx, seen, project_id, correction) fails CallError(e)
    and e.field == "name"

  _ = circumstances.add(edit db, edit tx, wording_of(name))
  other_id = circumstances.add(edit db, edit tx, wording_of(other))
  rewording = Edit.of(wording_of(other), wording_of(twin))
  expect circumstances.add(edit db, edit tx, wording_of(twin)) fails CallError(e)
    and e.field == "name"
  expect circumstances.reword(edit db, edit tx, other_id, rewording) fails CallError(e)
    and e.field == "name"

  for free in [name, other] {
    _ = plans.save(fake_user("ed"), edit db, edit tx, ticks([]), none, free)
  }

  expect plans.save(fake_user("ed"), edit db, edit tx, ticks([]), none, twin) fails CallError(e)
    and e.field == "name"
}

test "no account gets a name that looks like another person's, unless it has it already" (
  gap: u8,
  insertions: Insertions,
) {
  var db = State {}
  twin = disguised("bo LIND", gap, insertions)
  account.give_name(edit db, "bo", "Bo Lind")
  account.give_name(edit db, "other", "Bolind")
  for id in ["new", "other"] { expect account.give_name(edit db, id, twin) fails _ }

  db.names.put("namesake", "Bo Lind")
  account.give_name(edit db, "namesake", twin)
}

test "a project that already has a lookalike can still be corrected" {
  var db = fees_state(), tx = saved_state.fake_tx("ed", Clock.now(), Role.editor.rank())
  twin = project("Hill  farms", "ed")
  db.projects.put("first", project("Hill farms", "ed"))
  db.projects.put("twin", twin)
  (seen, facts) = (Seen.of(circumstances.all(db)), facts_of(twin.facts.name, []))
  expect projects.correct(edit db, edit tx, seen, "twin", Edit.of(twin.facts, facts)) == facts
}

// ## Every way of giving a name

type Naming = account | new_project | renamed_project | new_circumstance | reworded | plan

// Returns whether the name was accepted.
fn Naming.gives(self, edit db: State, edit tx: saved_state.Tx, name: Str) -> Bool {
  (seen, spare) = (Seen.of(circumstances.all(db)), tx.new_id())
  {
    match self {
      :account => account.give_name(edit db, spare, name)
      :new_project => _ = projects.record(edit db, edit tx, seen, facts_of(name, []))
      :renamed_project => {
        id = projects.record(edit db, edit tx, seen, facts_of(spare, []))
        change = Edit.of(facts_of(spare, []), facts_of(name, []))
        _ = projects.correct(edit db, edit tx, seen, id, change)
      }
      :new_circumstance => _ = circumstances.add(edit db, edit tx, wording_of(name))
      :reworded => {
        id = circumstances.add(edit db, edit tx, wording_of(spare))
        change = Edit.of(wording_of(spare), wording_of(name))
        _ = circumstances.reword(edit db, edit tx, id, change)
      }
      :plan => _ = plans.save(fake_user("ed"), edit db, edit tx, ticks([]), none, name)
    }
  } catch _ {
    return false
  }

  true
}

// Says which of these names a new book accepts, when they're given in turn.
fn Naming.accepts(self, names: [Text]) -> List<Bool> {
  var db = State {}, tx = saved_state.fake_tx("ed", Clock.now(), Role.editor.rank())
  names.map(name => @gives(edit db, edit tx, name))
}

fn expect_rule_on(naming: Naming, c: Char) {
  is_refused = unicode.category(c) is :control | :line_separator | :paragraph_separator
    or "\u{2800}\u{202a}\u{202b}\u{202c}\u{202d}\u{202e}\u{2066}\u{2067}\u{2068}\u{2069}".contains(
      "{c}"
    )
  expect naming.accepts(["{c}a", "b{c}b", "c{c}"])
    == [not is_refused, not is_refused, not is_refused]
}

test "a name is refused for just the listed characters, wherever they are in it" {
  naming = each(Naming.all)
  for (first, last) in [(0, 0xff), (0x2000, 0x2070), (0x27ff, 0x2801)] {
    for code in first..=last {
      expect_rule_on(naming, Char.of(u32(code)) else panic("it isn't a surrogate"))
    }
  }
}

test "no other character is refused" (naming: Naming, c: Char) { expect_rule_on(naming, c) }

test "i, I, ı and İ are one letter in any name, however the dot is typed" {
  (naming, letters) = (each(Naming.all), ["i", "I", "ı", "İ", "I\u{307}", "i\u{307}"])
  for first in letters {
    for second in letters {
      names: [Text] = ["{first}zm{second}r", "{second}ZM{first}R", "{first}zmír", "{first}zmer"]
      expect naming.accepts(names) == [true, false, true, true]
    }
  }
}

test "a saved name that would now be refused still keeps out the name that it looks like" {
  var db = State {}, tx = saved_state.fake_tx("ed", Clock.now(), Role.editor.rank())
  saved = each("Hill farms\u{2800}", "Hill\u{2800}farms", "Hi\u{0}ll farms", "Hill\nfarms")
  db.names.put("old", saved)
  db.projects.put("old", project(saved, "ed"))
  db.circumstances.put("old", circumstance(saved))
  for naming in Naming.all.filter(it => it is not :plan) {
    expect not naming.gives(edit db, edit tx, "Hill farms")
  }

  account.give_name(edit db, "old", saved)
}

// ## As people send them

const why = "invisible"

test "a name with a blank, a control character or a change of direction is refused"
    with scenarios, test_tabs {
  play(() => {
    (book, admin) = (TrialBook(), signed_in("admin"))
    for name in ["Ed\u{2800}", "Ed\u{0}", "\u{202e}dE"] {
      expect admin.send(Server.people.invite(name, "twin@example.com", :planner)) fails e
        and e.message.contains(why)
      expect post_join_as(name, "twin", none).contains(why)
    }

    for name in ["Wells\u{2800}", "North\nRoad"] {
      expect record_project(book.bo, name) fails e and e.message.contains(why)
    }

    expect book.pat.send(Server.plans.save(ticks([]), none, "\u{0}")) fails e
      and e.message.contains(why)

    tab = book.ed.open_tab("/circumstances")
    tab.click("Add a circumstance")
    tab.type("Name", "Rural\u{2800}")
    tab.click("Add")
    expect tab.has_text(css(".field-error"), why)
  })
}

test "Turkish capitals don't make a new name, but an accent does" with scenarios {
  play(() => {
    bo = TrialBook().bo
    for name in ["Işık Barajı", "İzmir Port", "Sao Tome Port", "São Tomé Port", "سد النهضة"] {
      _ = record_project(bo, name)
    }

    for name in ["IŞIK BARAJI", "izmir port"] {
      expect record_project(bo, name) fails e and e.message.contains("already in the book")
    }
  })
}

test "the list is alphabetical, and has each name once, however it's typed" with scenarios {
  play(() => {
    (editor, _) = invited("edith", :editor)
    for name in ["Rural", "built in stages", "Locally run"] { _ = add_circumstance(editor, name) }
    expect add_circumstance(editor, " RURAL ") fails e
      and e.message == "That's already on the list."
    expect editor.send(Server.circumstances.list()).map(it => Text(it.wording.name))
      == ["built in stages", "Locally run", "Rural"]
  })
}

test "a second space, which a browser doesn't show, doesn't make a new name" with scenarios {
  play(() => {
    (editor, _) = invited("edith", :editor)
    _ = add_circumstance(editor, "Locally run")
    expect add_circumstance(editor, "Locally  run") fails e
      and e.message == "That's already on the list."
  })
}

test "a name isn't its own lookalike, and one that's refused is told why beside its field"
    with scenarios, test_tabs {
  play(() => {
    book = TrialBook()
    change_list(book.ed, :add("coastal"))
    change_list(book.ed, :rename("coastal", "Coastal"))
    correct_project(book.bo, book.id("Wells"), it => Facts { ..it, name: "WELLS" })
    expect book.later_history("Fees") == ["Bo corrected WELLS."]

    tab = book.bo.open_tab("/projects/{book.id("Springs")}/edit")
    expect tab.is_visible("Coastal")
    for (name, refusal) in [("wells", "already in the book"), ("wells\u{2800}", why)] {
      tab.type("Name", name)
      tab.click("Save")
      expect tab.has_text(css(".field-error"), refusal)
        and tab.attribute("Name", "aria-invalid") == "true"
    }
  })
}

// ## People's names

const name_is_taken = "Someone else has that name. Choose another."

fn invite_at(admin: TestClient, name: Str, mailbox: Str) {
  admin.send(Server.people.invite(name, "{mailbox}@example.com", :planner))
}

test "nobody is invited or joins under a member's name, even a disabled one's"
    with scenarios, test_tabs {
  play(() => {
    (admin, since) = (signed_in("admin"), checkpoint())
    invite_at(admin, "Bo Lind", "bo")
    anonymous().send(Server.reset.set_password(mailed_code("bo", since), "a-password"))
    if each(false, true) {
      admin.send(Server.people.set_disabled(id_of(admin, "bo"), true))
    }

    office = admin.open_tab("/people")
    office.click("Invite someone")
    office.type("Their name", "bo  LIND")
    office.type("Their email", "other@example.com")
    office.click("Invite")
    expect office.texts(css(".field-error")) == [name_is_taken]
    wait(1m)
    expect since.outgoing_calls("MAIL other@example.com").is_empty()
    expect admin.send(Server.people.list()).size == 2
    if not anyone_may_join { return }

    // Without the code, a stranger can't find out whose name is taken.
    expect post_join_as("Bo Lind", "other", "a-guess").contains("That code is wrong")
    tab = open_tab("/")
    tab.click("Create an account")
    tab.type("Email", "other@example.com")
    tab.type("Name", "Bo Lind")
    tab.type("Password", "a-password")
    tab.click("Join")
    expect not tab.is_visible(name_is_taken)
    tab.type("Code", mailed_code("other", since))
    tab.click("Join")
    expect tab.texts(css(".field-error")) == [name_is_taken]
    tab.type("Name", "Bo A. Lind")
    tab.click("Join")
    expect tab.has_text(css(".who"), "Bo A. Lind")
  })
}

test "an invitation holds its name for its own address, until it's withdrawn" with scenarios {
  play(() => {
    admin = signed_in("admin")
    links = [1, 2].map(_ => {
      since = checkpoint()
      invite_at(admin, "Cy Roe", "cy")
      mailed_code("cy", since)
    })

    expect links[0] != links[1]
    expect invite_at(admin, "Cy Roe", "other") fails e and e.message == name_is_taken
    expect invite_at(admin, "Admin", "cy") fails e and e.message == name_is_taken
    if each(true, false) {
      admin.send(Server.people.withdraw(id_of(admin, "cy")))
      invite_at(admin, "Cy Roe", "other")
    } else {
      // The invitation that was refused hasn't ended Cy's link.
      anonymous().send(Server.reset.set_password(links[1], "a-password"))
    }
  })
}

test "of two people who are given the same name at once, one gets it" with scenarios {
  play(() => {
    (admin, since) = (signed_in("admin"), checkpoint())
    _ = post_join_as("Bo", "joiner", none)
    code = if anyone_may_join { mailed_code("joiner", since) } else { "" }
    inviting = Server.people.invite("BO", "guest@example.com", :planner)
    replies = simulate(only: [], () => tasks.map_index(2, i => {
      if i == 0 { post_join_as("Bo", "joiner", code) } else { admin.post_call(inviting) }
    }))

    expect replies.count(reply => reply.status() == 200) == 1
    expect admin.send(Server.people.list()).size == 2
  })
}

import test_tabs { css }
import server/scenarios { wait }
import ../share/wordings { Wording }
import ./circumstances { Circumstance }
import ./main { play }
import ./rows
import ./helpers/accounts { joined, signed_in }
import ./helpers/actions { add_circumstance, reword_circumstance, ticks }
import ./helpers/list_changes { ListChange, change_list }
import ./helpers/saved_rows { circumstance }

with scenarios

test "a planner saves their ticks, opens them on another day, and deletes them" with test_tabs {
  play(() => {
    signed_in("admin").send(Server.circumstances.add_suggested())
    tab = joined("pat").open_tab("/plan")
    for name in ["Rural", "Locally run"] { tab.click(name) }
    for _ in 0..2 {
      tab.type("Plan's name", "Northern wells")
      tab.click("Save these ticks")
    }

    expect tab.is_visible("You already have a plan of that name.")

    wait(24h)
    tab.visit("/plan")
    tab.click("Upkeep budget")
    tab.click("Northern wells")
    expect tab.is_checked("Rural") and tab.is_checked("Locally run")
    expect not tab.is_checked("Upkeep budget")
    tab.type("Plan's name", "A copy")
    tab.click("Save these ticks")
    for name in ["Northern wells", "A copy"] {
      tab.click("Delete {name}")
      tab.click("Delete it")
    }

    expect tab.count(css(".saved-plans li")) == 0
  })
}

test "not even an admin can list, open or delete someone else's plan" {
  play(() => {
    (pat, admin) = (joined("pat"), signed_in("admin"))
    _ = pat.send(Server.plans.save(ticks([]), none, "Northern wells"))
    id = copy pat.send(Server.plans.mine())[0].id
    deleting = Server.plans.delete(id)
    expect admin.send(Server.plans.mine()).is_empty()
    expect admin.send(Server.plans.open(id)) fails e and e.kind is :not_found
    expect admin.send(deleting) fails e and e.kind is :not_found
    pat.send(deleting)
  })
}

test "each person can keep fifty plans" {
  play(() => {
    pat = joined("pat")
    for number in 1..=50 { _ = pat.send(Server.plans.save(ticks([]), none, "{number}")) }
    expect pat.send(Server.plans.save(ticks([]), none, "51")) fails e
      and e.message.contains("up to 50 plans")
    _ = joined("quinn").send(Server.plans.save(ticks([]), none, "1"))
  })
}

test "a plan opens without a circumstance that has been reworded, until that's undone"
    with test_tabs {
  play(() => {
    editor = signed_in("admin")
    (rural, coastal) = (add_circumstance(editor, "Rural"), add_circumstance(editor, "Coastal"))
    tab = joined("pat").open_tab("/plan")
    for name in ["Rural", "Coastal"] { tab.click(name) }
    tab.type("Plan's name", "Northern wells")
    tab.click("Save these ticks")

    reword_circumstance(editor, rural, it => Wording { ..it, name: "Urban" })
    reword_circumstance(editor, coastal, it => Wording { ..it, theme: :design })
    tab.visit("/plan")
    tab.click("Northern wells")
    expect tab.is_checked("Coastal") and not tab.is_checked("Urban")
    expect tab.texts(css(".reworded li")) == ["“Rural” is now “Urban”."]
    tab.click("Urban")
    expect tab.is_checked("Urban") and tab.count(css(".reworded")) == 0
    tab.type("Plan's name", "Town wells")
    tab.click("Save these ticks")
    tab.click("Clear the ticks")
    tab.click("Town wells")
    expect tab.is_checked("Coastal") and tab.is_checked("Urban")
    tab.click("Clear the ticks")

    reword_circumstance(editor, rural, it => Wording { ..it, name: "Rural" })
    wait(20s)
    tab.click("Northern wells")
    expect tab.is_checked("Coastal") and tab.is_checked("Rural")
    expect tab.count(css(".reworded")) == 0
  })
}

// What an editor could do next to a circumstance that began as `first`. Apart from deleting, each
// is undone by choosing it again.
fn next_changes(first: Wording, now: Circumstance) -> [ListChange; 6] {
  Wording { name, meaning, theme } = now.wording
  [
    :rename(name, if name == first.name { "Not {name}" } else { first.name }),
    :rename(name, if name == first.name { name.lower_ascii() } else { first.name }),
    :redefine(name, if meaning == "" { "Only in part." } else { "" }),
    :move(name, if theme is :money { first.theme } else { :money }),
    if now.is_retired { :bring_back(name) } else { :retire(name) },
    :delete(name),
  ]
}

type Choice = Int where 0 <= it < 6
data Step { is_on_first: Bool, choice: Choice }
type Steps = List<Step> where it.size <= 5

test "whatever editors do, a plan ticks just what its planner chose, and says what's reworded" (
  steps: Steps,
) with test_tabs {
  set_time_limit(5m)
  play(() => {
    editor = signed_in("admin")
    for name in ["Coastal", "Rural"] { _ = add_circumstance(editor, name) }
    (chosen, tab) = (editor.send(Server.circumstances.list()), joined("pat").open_tab("/plan"))
    for it in chosen { tab.click(it.wording.name) }
    tab.type("Plan's name", "Northern wells")
    tab.click("Save these ticks")

    // The page hasn't yet heard of these changes when the plan is opened.
    for step in steps {
      first = chosen[if step.is_on_first { 0 } else { 1 }]
      listed = editor.send(Server.circumstances.list())
      now = listed.first_where(it => it.id == first.id) else continue
      change_list(editor, next_changes(first.wording, now)[step.choice])
    }

    tab.click("Northern wells")
    wait(20s)

    notices = tab.texts(css(".reworded li"))
    var reworded_count = 0
    for now in editor.send(Server.circumstances.list()).filter(it => not it.is_retired) {
      was = chosen.first_where(it => it.id == now.id)?.wording else panic("no step adds one")
      is_same = now.wording.name == was.name and now.wording.meaning == was.meaning
      expect tab.is_checked(now.wording.name) == is_same
      if is_same { continue }
      reworded_count += 1
      expect notices.any(
        it => it.contains("“{was.name}”")
          and it.contains("“{now.wording.name}”")
          and it.contains(now.wording.meaning)
      )
    }

    expect notices.size == reworded_count
  })
}

test "a plan from before its words were kept opens with all of its ticks" {
  var db = State {}
  db.circumstances.put("rural", circumstance("Urban"))
  db.plans.put(("pat", "1"), Private("pat", rows.Plan {
    name: "Wells",
    circumstance_ids: ["rural"],
  }))

  expect open(backend.fake_user("pat"), db, "1") == OpenedPlan {
    plan: Plan { id: "1", name: "Wells" },
    sector: none,
    ticked_ids: ["rural"],
    rewordings: [],
  }
}

test "one press is stopped if a tick is reworded before its plan is saved" with test_tabs {
  play(() => {
    editor = signed_in("admin")
    for it in ["Coastal", "Rural", "Wet"] { _ = add_circumstance(editor, it) }
    (listed, pat) = (editor.send(Server.circumstances.list()), joined("pat"))
    tab = pat.open_tab("/plan")
    for name in ["Rural", "Coastal"] { tab.click(name) }
    tab.type("Plan's name", "Northern wells")

    name = each("Rural", "Wet")
    change = each<ListChange>(
      :rename(name, "Not {name}"),
      :redefine(name, "Only in part."),
      :move(name, :money),
    )

    change_list(editor, change)
    wait(each(0s, 20s))
    tab.click("Save these ticks")
    if name == "Rural" and change is not :move(_, _) {
      expect pat.send(Server.plans.mine()).is_empty()
      expect tab.has_text(css(".saved-plans form"), "has changed")
      tab.click("Save these ticks")
    }

    opened = pat.send(Server.plans.open(pat.send(Server.plans.mine())[0].id))
    expect opened.ticked_ids.sorted() == [listed[0].id, listed[1].id]
  })
}

import test_tabs { css }
import server/scenarios { wait }
import ./account { joined, signed_in }
import ./main { play }
import ./circumstances { add_circumstance, reword_circumstance }
import ./rows { Wording }

with scenarios

test "a planner saves their ticks, opens them on another day, and deletes them" with test_tabs {
  play(() => {
    signed_in("admin").send(Server.circumstances.add_suggested())
    tab = joined("pat").open_tab("/plan")
    for name in ["Rural", "Locally run"] { tab.click(name) }
    for _ in 0..2 {
      tab.type("Plan's name", "Northern wells")
      tab.click("Save these ticks")
    }

    expect tab.is_visible("You already have a plan of that name.")

    wait(24h)
    tab.visit("/plan")
    tab.click("Upkeep budget")
    tab.click("Northern wells")
    expect tab.is_checked("Rural") and tab.is_checked("Locally run")
    expect not tab.is_checked("Upkeep budget")
    tab.click("Delete Northern wells")
    tab.click("Delete it")
    expect tab.count(css(".saved-plans li")) == 0
  })
}

test "not even an admin can list or delete someone else's plan" {
  play(() => {
    (pat, admin) = (joined("pat"), signed_in("admin"))
    pat.send(Server.plans.save([], "Northern wells"))
    deleting = Server.plans.delete(pat.send(Server.plans.mine())[0].id)
    expect admin.send(Server.plans.mine()).is_empty()
    expect admin.send(deleting) fails e and e.kind is :not_found
    pat.send(deleting)
  })
}

test "each person can keep fifty plans" {
  play(() => {
    pat = joined("pat")
    for number in 1..=50 { pat.send(Server.plans.save([], "{number}")) }
    expect pat.send(Server.plans.save([], "51")) fails e and e.message.contains("up to 50 plans")
    joined("quinn").send(Server.plans.save([], "1"))
  })
}

test "a plan opens without a circumstance that has been reworded, until that's undone"
    with test_tabs {
  play(() => {
    editor = signed_in("admin")
    (rural, coastal) = (add_circumstance(editor, "Rural"), add_circumstance(editor, "Coastal"))
    tab = joined("pat").open_tab("/plan")
    for name in ["Rural", "Coastal"] { tab.click(name) }
    tab.type("Plan's name", "Northern wells")
    tab.click("Save these ticks")

    reword_circumstance(editor, rural, it => Wording { ..it, name: "Urban" })
    reword_circumstance(editor, coastal, it => Wording { ..it, theme: :design })
    tab.visit("/plan")
    tab.click("Northern wells")
    expect tab.is_checked("Coastal") and not tab.is_checked("Urban")
    expect tab.texts(css(".reworded li")) == ["“Rural” is now “Urban”."]

    reword_circumstance(editor, rural, it => Wording { ..it, name: "Rural" })
    wait(20s)
    tab.click("Northern wells")
    expect tab.is_checked("Coastal") and tab.is_checked("Rural")
    expect tab.count(css(".reworded")) == 0
  })
}

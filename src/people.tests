import tasks
import test_tabs { css, open_tab }
import server/scenarios { TestClient, anonymous, checkpoint, wait }
import ../share/joining { anyone_may_join }
import ./main { play }
import ./people
import ./reset
import ./helpers/accounts { id_of, invited, mailed_code, post_join_as, signed_in }

test "an admin invites another admin, demotes them, and disables them" with scenarios, test_tabs {
  play(() => {
    (office, since) = (signed_in("admin").open_tab("/account"), checkpoint())
    office.click("People")
    office.click("Invite someone")
    office.type("Their name", "ann")
    office.type("Their email", "ann@example.com")
    office.type("Their role", "admin")
    office.click("Invite")
    anonymous().send(Server.reset.set_password(mailed_code("ann", since), "a-password"))

    ann = signed_in("ann")
    expect ann.send(Server.people.list()).size == 2
    expect office.texts(css("tbody .badge")) == ["Admin", "Admin"]
    office.click("Change ann@example.com")
    office.click("Make planner")
    expect office.texts(css("tbody .badge")) == ["Admin", "Planner"]
    expect ann.send(Server.people.list()) fails e and e.kind is :forbidden
    office.click("Change ann@example.com")
    office.click("Disable")
    expect ann.send(Server.people.list()) fails e and e.kind is :signed_out
  })
}

test "an editor can't see the accounts, invite anyone, give a role or disable someone"
    with scenarios {
  play(() => {
    ((ann, _), (_, bo_id)) = (invited("ann", :editor), invited("bo"))
    inviting = Server.people.invite("cy", "cy@example.com", :planner)
    expect ann.send(inviting) fails e and e.kind is :forbidden
    expect ann.send(Server.people.list()) fails e and e.kind is :forbidden
    expect ann.send(Server.people.set_role(bo_id, :evaluator)) fails e and e.kind is :forbidden
    expect ann.send(Server.people.set_disabled(bo_id, true)) fails e and e.kind is :forbidden
  })
}

test "an admin can disable another, even the first, but not themselves" with scenarios {
  play(() => {
    ((ann, ann_id), first) = (invited("ann", :admin), signed_in("admin"))
    ann.send(Server.people.set_disabled(id_of(ann, "admin"), true))
    expect first.send(Server.people.list()) fails e and e.kind is :signed_out
    expect ann.send(Server.people.set_disabled(ann_id, true)) fails e and e.kind is :forbidden
  })
}

// ## Names

const name_is_taken = "Someone else has that name. Choose another."

fn invite_at(admin: TestClient, name: Str, mailbox: Str) {
  admin.send(Server.people.invite(name, "{mailbox}@example.com", :planner))
}

test "nobody is invited or joins under a member's name, even a disabled one's"
    with scenarios, test_tabs {
  play(() => {
    (admin, since) = (signed_in("admin"), checkpoint())
    invite_at(admin, "Bo Lind", "bo")
    anonymous().send(Server.reset.set_password(mailed_code("bo", since), "a-password"))
    if each(false, true) {
      admin.send(Server.people.set_disabled(id_of(admin, "bo"), true))
    }

    office = admin.open_tab("/people")
    office.click("Invite someone")
    office.type("Their name", "bo  LIND")
    office.type("Their email", "other@example.com")
    office.click("Invite")
    expect office.texts(css(".field-error")) == [name_is_taken]
    wait(1m)
    expect since.outgoing_calls("MAIL other@example.com").is_empty()
    expect admin.send(Server.people.list()).size == 2
    if not anyone_may_join { return }

    // Without the code, a stranger can't find out whose name is taken.
    expect post_join_as("Bo Lind", "other", "a-guess").contains("That code is wrong")
    tab = open_tab("/")
    tab.click("Create an account")
    tab.type("Email", "other@example.com")
    tab.type("Name", "Bo Lind")
    tab.type("Password", "a-password")
    tab.click("Join")
    expect not tab.is_visible(name_is_taken)
    tab.type("Code", mailed_code("other", since))
    tab.click("Join")
    expect tab.texts(css(".field-error")) == [name_is_taken]
    tab.type("Name", "Bo A. Lind")
    tab.click("Join")
    expect tab.has_text(css(".who"), "Bo A. Lind")
  })
}

test "an invitation holds its name for its own address, until it's withdrawn" with scenarios {
  play(() => {
    admin = signed_in("admin")
    links = [1, 2].map(_ => {
      since = checkpoint()
      invite_at(admin, "Cy Roe", "cy")
      mailed_code("cy", since)
    })

    expect links[0] != links[1]
    expect invite_at(admin, "Cy Roe", "other") fails e and e.message == name_is_taken
    expect invite_at(admin, "Admin", "cy") fails e and e.message == name_is_taken
    if each(true, false) {
      admin.send(Server.people.withdraw(id_of(admin, "cy")))
      invite_at(admin, "Cy Roe", "other")
    } else {
      // The invitation that was refused hasn't ended Cy's link.
      anonymous().send(Server.reset.set_password(links[1], "a-password"))
    }
  })
}

test "of two people who are given the same name at once, one gets it" with scenarios {
  play(() => {
    (admin, since) = (signed_in("admin"), checkpoint())
    _ = post_join_as("Bo", "joiner", none)
    code = if anyone_may_join { mailed_code("joiner", since) } else { "" }
    inviting = Server.people.invite("BO", "guest@example.com", :planner)
    replies = simulate(only: [], () => tasks.map_index(2, i => {
      if i == 0 { post_join_as("Bo", "joiner", code) } else { admin.post_call(inviting) }
    }))

    expect replies.count(reply => reply.status() == 200) == 1
    expect admin.send(Server.people.list()).size == 2
  })
}

test "an admin whom the settings add is numbered if the name is taken" {
  var db = State {}
  db.names.put("pat", "admin  2")
  for id in ["first", "second"] { name_admin(edit db, id) }
  expect db.names.get("first") == "Admin" and db.names.get("second") == "Admin 3"
}

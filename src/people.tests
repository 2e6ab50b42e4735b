import test_tabs { css }
import server/scenarios { anonymous, checkpoint }
import ./main { play }
import ./reset
import ./helpers/accounts { id_of, invited, mailed_code, signed_in }

test "an admin invites another admin, demotes them, and disables them" with scenarios, test_tabs {
  play(() => {
    (office, since) = (signed_in("admin").open_tab("/account"), checkpoint())
    office.click("People")
    office.click("Invite someone")
    office.type("Their name", "ann")
    office.type("Their email", "ann@example.com")
    office.type("Their role", "admin")
    office.click("Invite")
    anonymous().send(Server.reset.set_password(mailed_code("ann", since), "a-password"))

    ann = signed_in("ann")
    expect ann.send(Server.people.list()).size == 2
    expect office.texts(css("tbody .badge")) == ["Admin", "Admin"]
    office.click("Change ann@example.com")
    office.click("Make planner")
    expect office.texts(css("tbody .badge")) == ["Admin", "Planner"]
    expect ann.send(Server.people.list()) fails e and e.kind is :forbidden
    office.click("Change ann@example.com")
    office.click("Disable")
    expect ann.send(Server.people.list()) fails e and e.kind is :signed_out
  })
}

test "an editor can't see the accounts, invite anyone, give a role or disable someone"
    with scenarios {
  play(() => {
    ((ann, _), (_, bo_id)) = (invited("ann", :editor), invited("bo"))
    inviting = Server.people.invite("cy", "cy@example.com", :planner)
    expect ann.send(inviting) fails e and e.kind is :forbidden
    expect ann.send(Server.people.list()) fails e and e.kind is :forbidden
    expect ann.send(Server.people.set_role(bo_id, :evaluator)) fails e and e.kind is :forbidden
    expect ann.send(Server.people.set_disabled(bo_id, true)) fails e and e.kind is :forbidden
  })
}

test "an admin can disable another, even the first, but not themselves" with scenarios {
  play(() => {
    ((ann, ann_id), first) = (invited("ann", :admin), signed_in("admin"))
    ann.send(Server.people.set_disabled(id_of(ann, "admin"), true))
    expect first.send(Server.people.list()) fails e and e.kind is :signed_out
    expect ann.send(Server.people.set_disabled(ann_id, true)) fails e and e.kind is :forbidden
  })
}

test "an admin whom the settings add is numbered if the name is taken" {
  var db = State {}
  db.names.put("pat", "admin  2")
  for id in ["first", "second"] { name_admin(edit db, id) }
  expect db.names.get("first") == "Admin" and db.names.get("second") == "Admin 3"
}

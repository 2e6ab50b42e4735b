// The sets of ticks that a planner has saved. A plan's name may give away a project that hasn't
// been announced, so nobody else sees it.
import calls
import server/backend { Tx, User }
import server/private_rows { Private }
import ./access
import ./names { look_of }
import ./rows { PlanName }
import ./state { State }

// Anyone can join and save plans, so this keeps one account from filling the server.
const max_plans = 50

pub data Plan { key id: Text, name: Text, circumstance_ids: List<Text> }

// The newest come first.
export query mine(user: User, db: State) -> List<Plan> {
  claim succeeds and every plan in result { db.plans.row((user.id, plan.id))?.owner == user.id }
  claim succeeds and every id: Text {
    if db.plans.row((user.id, id))?.owner == user.id { result.any(plan => plan.id == id) }
  }

  plans_of(db, user)
}

fn plans_of(db: State, user: User) -> List<Plan> {
  claim every plan in result { db.plans.row((user.id, plan.id))?.owner == user.id }
  claim every id: Text {
    if db.plans.row((user.id, id))?.owner == user.id { result.any(plan => plan.id == id) }
  }

  saved = db.plans.all().under(user.id).reversed().to_list()
  prove every entry in saved { db.plans.row((user.id, entry.0.1))?.owner == entry.1.owner }
  prove every id: Text {
    if db.plans.row((user.id, id))?.owner == user.id {
      saved.any(entry => entry.0.1 == id and entry.1.owner == user.id)
    }
  }

  saved.filter_map(((key, stored)) => {
    plan = try access.own(user, stored)
    Plan { id: key.1, name: plan.name, circumstance_ids: plan.circumstance_ids }
  })
}

export mutation save(
  user: User,
  edit db: State,
  edit tx: Tx,
  ticked_ids: List<Text>,
  name: PlanName,
) {
  saved = plans_of(db, user)
  if saved.size >= max_plans {
    fail calls.invalid("You can keep up to {max_plans} plans. Delete one first.")
  }

  if saved.any(plan => look_of(plan.name) == look_of(name)) {
    fail calls.invalid("You already have a plan of that name.", field: "name")
  }

  circumstance_ids = db.circumstances.all().keys().filter(id => ticked_ids.has(id))
  id = tx.new_id()
  db.plans.insert((tx.user_id, id), Private(tx.user_id, rows.Plan { name, circumstance_ids }))
}

// A plan never changes, so its id says exactly what the planner saw.
export mutation delete(edit db: State, edit tx: Tx, id: Text) {
  db.plans.remove(access.writer(tx).plan_key(db, id))
}

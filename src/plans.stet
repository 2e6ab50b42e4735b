// The sets of ticks that a planner has saved. A plan's name may give away a project that hasn't
// been announced, so nobody else sees it.
import calls { Seen }
import server/backend { Tx, User }
import server/private_rows { Private }
import ../share/sectors { PlanSector }
import ./access
import ./basis { Study }
import ./circumstances
import ./names { look_of }
import ./planning { offered_ticks }
import ./rows { Basis, Definition, PlanName }
import ./state { State }

// Anyone can join and save plans, so this keeps one account from filling the server.
const max_plans = 50

pub data Plan { key id: Text, name: Text }

pub data ListedPlan { key id: Text, name: Text, risk_count: Int, answered_count: Int }

// It counts the risks to the plan as it opens, and those whose answer was saved on the basis that
// they have now.
spec fn is_true_tally(db: State, user: User, listed: ListedPlan) -> Bool {
  stored = db.plans.row((user.id, listed.id)) else return false
  plan = access.own(user, stored) else return false
  opened = as_it_opens(db, listed.id, plan)
  lesson_ids = db.lessons.all().keys()
  listed.risk_count == lesson_ids.count(id => present_basis(db, opened, id) is not none)
    and listed.answered_count == lesson_ids.count(id => {
      access.answer(db, user, listed.id, id) is some(answer)
        and present_basis(db, opened, id) == answer.basis
    })
}

// The newest come first.
export query mine(user: User, db: State) -> List<ListedPlan> {
  claim succeeds and every plan in result { db.plans.row((user.id, plan.id))?.owner == user.id }
  claim succeeds and every id: Text {
    if db.plans.row((user.id, id))?.owner == user.id { result.any(plan => plan.id == id) }
  }

  claim succeeds and every plan in result { is_true_tally(db, user, plan) }

  saved = plans_of(db, user)
  if saved.is_empty() { return [] }
  studies = basis.study_all(db)
  saved.map(plan => tally(db, user, plan.id, studies))
}

fn tally(db: State, user: User, id: Str, studies: [Study]) -> ListedPlan {
  proved require studies == basis.study_all(db)
  claim succeeds == (db.plans.row((user.id, id))?.owner == user.id)
  claim if succeeds { result.id == id and is_true_tally(db, user, result) }

  opened = as_it_opens(db, id, access.plan(db, user, id))
  ticks = offered_ticks(db, opened.ticked_ids)
  var listed = ListedPlan { id, name: opened.plan.name, risk_count: 0, answered_count: 0 }
  for study in studies {
    present = study.basis_for(db, ticks, opened.sector) else continue
    listed.risk_count += 1
    if access.answer(db, user, id, study.lesson_id)?.basis == present { listed.answered_count += 1 }
  }

  listed
}

fn plans_of(db: State, user: User) -> List<Plan> {
  claim every plan in result { db.plans.row((user.id, plan.id))?.owner == user.id }
  claim every id: Text {
    if db.plans.row((user.id, id))?.owner == user.id { result.any(plan => plan.id == id) }
  }

  saved = db.plans.all().under(user.id).reversed().to_list()
  prove every entry in saved { db.plans.row((user.id, entry.0.1))?.owner == entry.1.owner }
  prove every id: Text {
    if db.plans.row((user.id, id))?.owner == user.id {
      saved.any(entry => entry.0.1 == id and entry.1.owner == user.id)
    }
  }

  saved.filter_map(((key, stored)) => {
    plan = try access.own(user, stored)
    Plan { id: key.1, name: plan.name }
  })
}

pub data Rewording { was: Definition, now: Definition }

pub data OpenedPlan {
  plan: Plan,
  sector: PlanSector?,
  ticked_ids: List<Text>,
  rewordings: List<Rewording>,
}

// Its name or its meaning isn't what it was when the plan was saved.
spec fn is_reworded(db: State, plan: rows.Plan, id: Str) -> Bool {
  db.circumstances.row(id) is not none
    and any was in plan.definitions { was.id == id and not circumstances.is_current(db, was) }
}

// Just the reworded circumstances lose their ticks, and each is sent with its old and present
// words.
spec fn is_true_opening(db: State, plan: rows.Plan, opened: OpenedPlan) -> Bool {
  has_ticks = every id: Text {
    opened.ticked_ids.has(id) == (plan.circumstance_ids.has(id) and not is_reworded(db, plan, id))
  }

  has_each = every id: Text {
    opened.rewordings.any(it => it.was.id == id) == is_reworded(db, plan, id)
  }

  opened.sector == plan.sector and has_ticks and has_each and every it in opened.rewordings {
    plan.definitions.has(it.was) and it.now.id == it.was.id and circumstances.is_current(db, it.now)
  }
}

export query open(user: User, db: State, id: Text) -> OpenedPlan {
  claim succeeds == (db.plans.row((user.id, id))?.owner == user.id)
  claim if db.plans.row((user.id, id)) is some(row) and access.own(user, row) is some(saved) {
    succeeds and is_true_opening(db, saved, result)
  }

  as_it_opens(db, id, access.plan(db, user, id))
}

pub fn as_it_opens(db: State, id: Str, plan: rows.Plan) -> OpenedPlan {
  claim is_true_opening(db, plan, result)

  rewordings = plan.definitions.filter_map(was => {
    now = try circumstances.definition(db, was.id)
    if now == was { none } else { Rewording { was, now } }
  })

  ticked_ids = plan.circumstance_ids.filter(ticked => not rewordings.any(it => it.was.id == ticked))
  OpenedPlan { plan: Plan { id, name: plan.name }, sector: plan.sector, ticked_ids, rewordings }
}

// Returns none if the lesson isn't a risk to the plan as it opens.
pub fn present_basis(db: State, opened: OpenedPlan, lesson_id: Str) -> Basis? {
  basis.present(db, offered_ticks(db, opened.ticked_ids), opened.sector, lesson_id)
}

// `ticked` is in the list's order, and has the words that the planner saw.
export mutation save(
  user: User,
  edit db: State,
  edit tx: Tx,
  ticked: Seen<List<Definition>>,
  sector: PlanSector?,
  name: PlanName,
) -> Text {
  saved = plans_of(db, user)
  if saved.size >= max_plans {
    fail calls.invalid("You can keep up to {max_plans} plans. Delete one first.")
  }

  if saved.any(plan => look_of(plan.name) == look_of(name)) {
    fail calls.invalid("You already have a plan of that name.", field: "name")
  }

  ticked_ids = ticked.value.map(it => it.id)
  circumstance_ids = circumstances.all(db).map(it => it.id).filter(id => ticked_ids.has(id))
  definitions = circumstance_ids.filter_map(id => circumstances.definition(db, id))
  ticked.check_unchanged(definitions)

  plan = rows.Plan { name, circumstance_ids, definitions, sector }
  id = tx.new_id()
  db.plans.insert((tx.user_id, id), Private(tx.user_id, plan))
  id
}

// A plan's name, ticks and sector never change, so its id is enough. Its answers go with it.
export mutation delete(edit db: State, edit tx: Tx, id: Text) {
  key = access.writer(tx).plan_key(db, id)
  db.plans.remove(key)
  _ = db.answers.remove_range(:under(key))
}

// The sets of ticks that a planner has saved. A plan's name may give away a project that hasn't
// been announced, so nobody else sees it.
import calls { Seen }
import server/backend { Tx, User }
import server/private_rows { Private }
import ../share/names { is_plain, look_of }
import ../share/sectors { PlanSector }
import ../share/wordings { Definition }
import ./access
import ./basis { Study }
import ./circumstances
import ./risks { is_risk }
import ./rows { Basis, PlanName }
import ./state { State }

// Anyone can join and save plans, so this keeps one account from filling the server.
const max_plans = 50

pub data Plan { key id: Text, name: Text }

pub data ListedPlan { key id: Text, name: Text, risk_count: Int, answered_count: Int }

// The newest come first.
export query mine(user: User, db: State) -> List<ListedPlan> {
  claim succeeds and every plan in result { db.plans.row((user.id, plan.id))?.owner == user.id }
  claim succeeds and every id: Text {
    if db.plans.row((user.id, id))?.owner == user.id { result.any(plan => plan.id == id) }
  }

  saved = plans_of(db, user)
  if saved.is_empty() { return [] }
  studies = basis.study_all(db)
  var listed = List<ListedPlan>()
  for done, plan in saved {
    invariant listed.size == done and every i in 0..done { listed[i].id == saved[i].id }

    found = tally(db, user, as_it_opens(db, plan.id, access.plan(db, user, plan.id)), studies)
    (risk_count, answered_count) = (found.risk_ids.size, found.answered_ids.size)
    listed.push(ListedPlan { id: plan.id, name: plan.name, risk_count, answered_count })
  }

  listed
}

data Tally { risk_ids: Set<Text> = Set(), answered_ids: Set<Text> = Set() }

// Its answer was saved on the basis that the risk has now.
spec fn is_answered(db: State, user: User, opened: OpenedPlan, lesson_id: Str) -> Bool {
  access.answer(db, user, opened.plan.id, lesson_id) is some(answer)
    and present_basis(db, opened, lesson_id) == answer.basis
}

fn tally(db: State, user: User, opened: OpenedPlan, studies: [Study]) -> Tally {
  proved require studies == basis.study_all(db)
  proved require basis.covers_the_book(db, studies)
  spec ticked = ticks_in_force(db, opened)
  claim every id: Text {
    result.risk_ids.has(id) == is_risk(db, ticked, opened.sector, id)
  }

  claim every id in result.answered_ids { is_answered(db, user, opened, id) }

  ticks = ticks_in_force(db, opened)
  var found = Tally {}
  for done, study in studies {
    invariant every id in found.answered_ids { is_answered(db, user, opened, id) }
    invariant every id: Text {
      found.risk_ids.has(id)
        == (studies[..done].any(it => it.lesson_id == id) and is_risk(db, ticks, opened.sector, id))
    }

    present = study.basis_for(db, ticks, opened.sector) else continue
    found.risk_ids.add(study.lesson_id)
    if access.answer(db, user, opened.plan.id, study.lesson_id)?.basis == present {
      found.answered_ids.add(study.lesson_id)
    }
  }

  found
}

fn plans_of(db: State, user: User) -> List<Plan> {
  claim every plan in result { db.plans.row((user.id, plan.id))?.owner == user.id }
  claim every id: Text {
    if db.plans.row((user.id, id))?.owner == user.id { result.any(plan => plan.id == id) }
  }

  saved = db.plans.all().under(user.id).reversed().to_list()
  prove every entry in saved { db.plans.row((user.id, entry.0.1))?.owner == entry.1.owner }
  prove every id: Text {
    if db.plans.row((user.id, id))?.owner == user.id {
      saved.any(entry => entry.0.1 == id and entry.1.owner == user.id)
    }
  }

  saved.filter_map(((key, stored)) => {
    plan = try access.own(user, stored)
    Plan { id: key.1, name: plan.name }
  })
}

pub data Rewording { was: Definition, now: Definition }

pub data OpenedPlan {
  plan: Plan,
  sector: PlanSector?,
  ticked_ids: List<Text>,
  rewordings: List<Rewording>,
}

// Its name or its meaning isn't what it was when the plan was saved.
spec fn is_reworded(db: State, plan: rows.Plan, id: Str) -> Bool {
  db.circumstances.row(id) is not none
    and any was in plan.definitions { was.id == id and not circumstances.is_current(db, was) }
}

// Just the reworded circumstances lose their ticks, and each is sent with its old and present
// words.
spec fn is_true_opening(db: State, plan: rows.Plan, opened: OpenedPlan) -> Bool {
  has_ticks = every id: Text {
    opened.ticked_ids.has(id) == (plan.circumstance_ids.has(id) and not is_reworded(db, plan, id))
  }

  has_each = every id: Text {
    opened.rewordings.any(it => it.was.id == id) == is_reworded(db, plan, id)
  }

  opened.sector == plan.sector and has_ticks and has_each and every it in opened.rewordings {
    plan.definitions.has(it.was) and it.now.id == it.was.id and circumstances.is_current(db, it.now)
  }
}

export query open(user: User, db: State, id: Text) -> OpenedPlan {
  claim succeeds == (db.plans.row((user.id, id))?.owner == user.id)
  claim if db.plans.row((user.id, id)) is some(row) and access.own(user, row) is some(saved) {
    succeeds and is_true_opening(db, saved, result)
  }

  as_it_opens(db, id, access.plan(db, user, id))
}

pub fn as_it_opens(db: State, id: Str, plan: rows.Plan) -> OpenedPlan {
  claim is_true_opening(db, plan, result)

  rewordings = plan.definitions.filter_map(was => {
    now = try circumstances.definition(db, was.id)
    if now == was { none } else { Rewording { was, now } }
  })

  ticked_ids = plan.circumstance_ids.filter(ticked => not rewordings.any(it => it.was.id == ticked))
  OpenedPlan { plan: Plan { id, name: plan.name }, sector: plan.sector, ticked_ids, rewordings }
}

// The ticks that a saved plan's risks go by: those that it opens with, and that are still offered.
pub fn ticks_in_force(db: State, opened: OpenedPlan) -> List<Text> {
  claim every id: Text {
    result.has(id) == (opened.ticked_ids.has(id) and db.circumstances.row(id)?.is_retired == false)
  }

  circumstances.offered_ticks(db, opened.ticked_ids)
}

// Returns none if the lesson isn't a risk to the plan as it opens.
pub fn present_basis(db: State, opened: OpenedPlan, lesson_id: Str) -> Basis? {
  basis.present(db, ticks_in_force(db, opened), opened.sector, lesson_id)
}

// `ticked` is in the list's order, and has the words that the planner saw.
export mutation save(
  user: User,
  edit db: State,
  edit tx: Tx,
  ticked: Seen<List<Definition>>,
  sector: PlanSector?,
  name: PlanName,
) -> Text {
  claim if succeeds { is_plain(name) }

  saved = plans_of(db, user)
  if saved.size >= max_plans {
    fail calls.invalid("You can keep up to {max_plans} plans. Delete one first.")
  }

  names.check(name, none, "You already have a plan of that name.", look => {
    saved.any(plan => look_of(plan.name) == look)
  })

  ticked_ids = ticked.value.map(it => it.id)
  circumstance_ids = circumstances.all(db).map(it => it.id).filter(id => ticked_ids.has(id))
  definitions = circumstance_ids.filter_map(id => circumstances.definition(db, id))
  ticked.check_unchanged(definitions)

  plan = rows.Plan { name, circumstance_ids, definitions, sector }
  id = tx.new_id()
  db.plans.insert((tx.user_id, id), Private(tx.user_id, plan))
  id
}

// A plan's name, ticks and sector never change, so its id is enough. Its answers go with it.
export mutation delete(edit db: State, edit tx: Tx, id: Text) {
  key = access.writer(tx).plan_key(db, id)
  db.plans.remove(key)
  _ = db.answers.remove_range(:under(key))
}

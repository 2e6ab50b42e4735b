// A planner's answers to the risks of a saved plan. They're as private as the plan.
import calls { Edit, Seen }
import server/backend { Tx, User }
import server/private_rows { Private }
import ../share/names { looks_blank }
import ./access
import ./circumstances
import ./matching { Question }
import ./plans { OpenedPlan, Rewording, present_basis, ticks_in_force }
import ./risk_reports { Risk }
import ./rows { AnswerText, Basis }
import ./state { State }

pub type Standing = current | needs_another_look | no_longer_a_risk

// `claim` is as it was when the answer was saved.
pub data Answer { key lesson_id: Text, claim: Text, text: AnswerText, standing: Standing }

// `ticked` has the names of the plan's ticks in force.
pub data AnsweredPlan { opened: OpenedPlan, ticked: List<Text>, answers: List<Answer> }

// These are just the caller's answers on the plan, word for word. One is current exactly while its
// risk has the basis that it was saved on.
spec fn are_true_answers(db: State, user: User, opened: OpenedPlan, sent: [Answer]) -> Bool {
  has_each = every id: Text {
    sent.any(it => it.lesson_id == id)
      == (db.answers.row((user.id, opened.plan.id, id))?.owner == user.id)
  }

  has_each and every answer in sent { is_true_answer(db, user, opened, answer) }
}

spec fn is_true_answer(db: State, user: User, opened: OpenedPlan, sent: Answer) -> Bool {
  saved = access.answer(db, user, opened.plan.id, sent.lesson_id) else return false
  present = present_basis(db, opened, sent.lesson_id)
  sent.text == saved.text
    and sent.claim == saved.basis.claim
    and (sent.standing is :current) == (present == saved.basis)
    and (sent.standing is :no_longer_a_risk) == (present is none)
}

// The id comes from a link, which may have been passed on. So someone else's plan gives none, as a
// deleted one does, and the screen still opens.
export query on_plan(user: User, db: State, plan_id: Text?) -> AnsweredPlan? {
  claim succeeds
    and (result is not none)
      == (plan_id is some(id) and db.plans.row((user.id, id))?.owner == user.id)
  claim if succeeds and result is some(found) {
    plan_id == found.opened.plan.id and are_true_answers(db, user, found.opened, found.answers)
  }

  claim if succeeds and result is some(found) {
    db.plans.row((user.id, found.opened.plan.id)) is some(row)
      and access.own(user, row) is some(plan)
      and found.opened == plans.as_it_opens(db, found.opened.plan.id, plan)
  }

  id = try plan_id
  stored = try db.plans.get((user.id, id))
  with_answers(db, user, plans.as_it_opens(db, id, try access.own(user, stored)))
}

// `rewordings` leaves out retired circumstances, as the planner's screen does.
pub data Sheet { plan: AnsweredPlan, rewordings: List<Rewording>, risks: List<Risk> }

export query sheet(user: User, db: State, plan_id: Text) -> Sheet {
  claim if succeeds {
    db.plans.row((user.id, plan_id)) is some(stored)
      and access.own(user, stored) is some(plan)
      and result.plan.opened == plans.as_it_opens(db, plan_id, plan)
  }

  claim if db.is_valid() and db.plans.row((user.id, plan_id))?.owner == user.id { succeeds }
  claim if succeeds {
    are_true_answers(db, user, result.plan.opened, result.plan.answers)
  }

  claim if succeeds {
    risk_reports.are_true_risks(
      db,
      question_of(db, result.plan.opened),
      result.plan.opened.sector,
      result.risks,
    )
  }

  opened = plans.as_it_opens(db, plan_id, access.plan(db, user, plan_id))
  Sheet {
    plan: with_answers(db, user, opened),
    rewordings: opened.rewordings.filter(
      it => db.circumstances.get(it.was.id)?.is_retired == false
    ),
    risks: risk_reports.find_risks(db, access.reader(user), question_of(db, opened), opened.sector),
  }
}

// `risk` is none if the lesson isn't a risk to the plan.
pub data RiskToAnswer { plan_name: Text, risk: Risk? }

export query risk(user: User, db: State, plan_id: Text, lesson_id: Text) -> RiskToAnswer {
  claim if succeeds {
    db.plans.row((user.id, plan_id)) is some(stored)
      and access.own(user, stored) is some(plan)
      and result.risk?.basis == present_basis(db, plans.as_it_opens(db, plan_id, plan), lesson_id)
  }

  opened = plans.as_it_opens(db, plan_id, access.plan(db, user, plan_id))
  question = question_of(db, opened)
  RiskToAnswer {
    plan_name: opened.plan.name,
    risk: risk_reports.risk_in(db, access.reader(user), question, opened.sector, lesson_id),
  }
}

// Neither the sheet nor an answer's dialog says which projects match, so none is looked for.
fn question_of(db: State, opened: OpenedPlan) -> Question {
  Question { ticks: ticks_in_force(db, opened), likeness: none }
}

fn with_answers(db: State, user: User, opened: OpenedPlan) -> AnsweredPlan {
  claim identical(result.opened, opened) and are_true_answers(db, user, opened, result.answers)

  answers = answered_ids(db, user, opened.plan.id).map(id => shown(db, user, opened, id))
  ticked = circumstances.names_of(db, ticks_in_force(db, opened))
  AnsweredPlan { opened, ticked, answers }
}

fn answered_ids(db: State, user: User, plan_id: Str) -> List<Text> {
  claim every id: Text {
    result.has(id) == (db.answers.row((user.id, plan_id, id))?.owner == user.id)
  }

  saved = db.answers.all().under((user.id, plan_id)).to_list()
  prove every entry in saved {
    db.answers.row((user.id, plan_id, entry.0.2))?.owner == entry.1.owner
  }

  prove every id: Text {
    if db.answers.row((user.id, plan_id, id))?.owner == user.id {
      saved.any(entry => entry.0.2 == id and entry.1.owner == user.id)
    }
  }

  saved.filter(((_, stored)) => access.own(user, stored) is not none).map(((key, _)) => key.2)
}

fn shown(db: State, user: User, opened: OpenedPlan, lesson_id: Str) -> Answer {
  claim result.lesson_id == lesson_id and is_true_answer(db, user, opened, result)

  saved = access.answer(db, user, opened.plan.id, lesson_id) else panic("it's been answered")
  standing = standing_of(saved.basis, present_basis(db, opened, lesson_id))
  Answer { lesson_id, claim: saved.basis.claim, text: saved.text, standing }
}

fn standing_of(saved: Basis, present: Basis?) -> Standing {
  if present is none { return :no_longer_a_risk }
  if present == saved { :current } else { :needs_another_look }
}

const blank = "An answer can't be blank."

// Writes an answer, changes it, or makes it current again. The edit is from none for a new one.
export mutation save(
  user: User,
  edit db: State,
  edit tx: Tx,
  seen: Seen<Basis?>,
  plan_id: Text,
  lesson_id: Text,
  change: Edit<AnswerText?>,
) -> AnswerText? {
  // It's only saved on the basis that the planner was shown, and only if the risk still has that.
  claim if succeeds {
    (old db).plans.row((user.id, plan_id)) is some(stored)
      and access.own(user, stored) is some(plan)
      and seen.value == present_basis(old db, plans.as_it_opens(old db, plan_id, plan), lesson_id)
  }

  claim if succeeds and tx.user_id == user.id {
    access.answer(db, user, plan_id, lesson_id) is some(saved)
      and result == saved.text
      and seen.value == saved.basis
  }

  (owner_id, _) = access.writer(tx).plan_key(db, plan_id)
  opened = plans.as_it_opens(db, plan_id, access.plan(db, user, plan_id))
  present = present_basis(db, opened, lesson_id)
  seen.check_unchanged(
    present,
    message: "This risk has changed, so nothing was saved. Read it again, and then save.",
  )

  basis = present
    else fail calls.invalid("That lesson isn't a risk to this plan now, so nothing was saved.")
  typed = change.over(access.answer(db, user, plan_id, lesson_id)?.text)
  text = typed else fail calls.invalid(blank)
  if looks_blank(text) { fail calls.invalid(blank) }
  answer = rows.Answer { text, basis }
  db.answers.put((owner_id, plan_id, lesson_id), Private(owner_id, answer))
  text
}

export mutation remove(
  user: User,
  edit db: State,
  edit tx: Tx,
  seen: Seen<AnswerText>,
  plan_id: Text,
  lesson_id: Text,
) {
  (owner_id, _) = access.writer(tx).plan_key(db, plan_id)
  saved = access.answer(db, user, plan_id, lesson_id)
    else fail calls.not_found("That answer has already been removed.")
  seen.check_unchanged(saved.text)
  db.answers.remove((owner_id, plan_id, lesson_id))
}

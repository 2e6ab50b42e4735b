// A planner's saved sets of ticks.
import calls
import icons { Icon }
import widgets/toasts
import ../../share/sectors { PlanSector }
import ../../src/circumstances { Circumstance }
import ../../src/plans { ListedPlan, OpenedPlan, Rewording }
import ./controls { confirm_deletion }

pub view SavedPlans(
  saved: [ListedPlan],
  choices: [Circumstance],
  ticked_ids: List<Text>,
  sector: PlanSector?,
  opened: OpenedPlan?,
  on.open: OpenedPlan,
  on.save: Text,
) {
  live unticked_ids = choices.map(it => it.id).filter(id => not ticked_ids.has(id))

  fn open(id: Str) {
    plan = await Server.plans.open(id)
    await on.open(plan)
  }

  if saved.is_empty() and ticked_ids.is_empty() { return }
  <div class="card stack saved-plans">
    <h2>"Your saved plans"</h2>
    if not saved.is_empty() {
      <ul class="list">
        for plan in saved {
          <li>
            <div>
              <button
                class="link"
                aria-current={if opened?.plan.id == plan.id { "true" }}
                on.click={await open(plan.id)}
              >
                {plan.name}
              </button>
              <small class="tally">
                "{plan.answered_count} of {plan.risk_count.with_noun("risk", "risks")} answered"
              </small>
              if opened is some(found) and found.plan.id == plan.id {
                <RewordingNotice
                  can_tick={true}
                  rewordings={found.rewordings.filter(it => @unticked_ids.has(it.was.id))}
                />
              }
            </div>
            <button
              class="ghost icon small"
              aria-label="Delete {plan.name}"
              on.click={
                if await confirm_deletion("“{plan.name}”, with any answers to its risks") {
                  await Server.plans.delete(plan.id)
                }
              }
            >
              <Icon name={icons.trash}/>
            </button>
          </li>
        }
      </ul>
    }
    if not ticked_ids.is_empty() {
      <SaveForm
        ticked={choices.filter(it => ticked_ids.has(it.id))}
        sector={sector}
        on.save={on.save(value)}
      />
    }
  </div>
}

pub view RewordingNotice(rewordings: [Rewording], can_tick: Bool = false) {
  if rewordings.is_empty() { return }
  <div class="alert warning reworded" role="alert">
    <p>
      "Reworded since you saved this plan, and so left unticked."
      if can_tick { " Tick any that still apply." }
    </p>
    <ul>
      for rewording in rewordings key rewording.was.id {
        Rewording { was, now } = rewording
        <li>
          if now.name == was.name {
            "“{was.name}” has a new meaning."
          } else {
            "“{was.name}” is now “{now.name}”."
          }
          if now.meaning != was.meaning {
            <small>" Its meaning was {quoted(was.meaning)} and is now {quoted(now.meaning)}"</small>
          }
        </li>
      }
    </ul>
  </div>
}

fn quoted(meaning: Str) -> Text {
  if meaning.is_blank() { "blank" } else { "“{meaning}”" }
}

view SaveForm(ticked: [Circumstance], sector: PlanSector?, on.save: Text) {
  live definitions = ticked.map(it => it.wording.definition(it.id))
  live decision = calls.deciding_on(@definitions)

  <form
    on.submit={
      id = await Server.plans.save(@decision.seen, sector, form)
      form.reset()
      toasts.show("Your plan is saved. Only you can see it.", kind: :success)
      await on.save(id)
    }
  >
    <div><input name="name" aria-label="Plan's name" placeholder="Name this plan" required/></div>
    <button>"Save these ticks"</button>
  </form>
}

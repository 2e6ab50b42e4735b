// A planner's saved sets of ticks.
import icons { Icon }
import widgets/toasts
import ../../src/plans { Plan }
import ./controls { confirm_deletion }

pub view SavedPlans(saved: [Plan], ticked_ids: List<Text>, on.open: List<Text>) {
  if saved.is_empty() and ticked_ids.is_empty() { return }
  <div class="card stack saved-plans">
    <h2>"Your saved plans"</h2>
    if not saved.is_empty() {
      <ul class="list">
        for plan in saved {
          <li>
            <div>
              <button class="link" on.click={on.open(plan.circumstance_ids)}>{plan.name}</button>
            </div>
            <button
              class="ghost icon small"
              aria-label="Delete {plan.name}"
              on.click={
                if await confirm_deletion("“{plan.name}”") { await Server.plans.delete(plan.id) }
              }
            >
              <Icon name={icons.trash}/>
            </button>
          </li>
        }
      </ul>
    }
    if not ticked_ids.is_empty() { <SaveForm ticked_ids={ticked_ids}/> }
  </div>
}

view SaveForm(ticked_ids: List<Text>) {
  <form
    on.submit={
      await Server.plans.save(ticked_ids, form)
      form.reset()
      toasts.show("Your plan is saved. Only you can see it.", kind: :success)
    }
  >
    <div><input name="name" aria-label="Plan's name" placeholder="Name this plan" required/></div>
    <button>"Save these ticks"</button>
  </form>
}

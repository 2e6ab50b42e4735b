// Where a planner ticks their circumstances. The ticks and the sector are in the address, so a
// link shares them.
import ../../share/sectors { PlanSector, Sector }
import ../../src/circumstances
import ../../src/planning { Likeness }
import ../../src/plans
import ./advice_card { AdviceCard, RiskCard }
import ./layout { Shell }
import ./saved_plans { SavedPlans }
import ./ticks { TickList }

table likeness_label(likeness: Likeness) -> Str {
  :at_least_one => "At least one"
  :most         => "More than half"
  :all_of_them  => "All of them"
}

fn ids_in(ticks: Str) -> List<Text> { ticks.words().list().map(id => Text(id)) }

// A link may name any sector.
fn plan_sector(named: Sector?) -> PlanSector? { PlanSector.of(try named) }

view PlanScreen(edit ticks: Text = "", edit sector: Sector? = none, edit likeness: Likeness = :most) at "/plan" in Shell {
  live list = await Server.circumstances.list()
  live briefing = await Server.planning.briefing(ids_in(@ticks), @likeness, plan_sector(@sector))
  live saved = await Server.plans.mine()
  live choices = @list.filter(it => not it.is_retired)
  live ticked_ids = @choices.map(it => it.id).filter(id => ids_in(@ticks).has(id))

  fn set_tick(id: Str, is_ticked: Bool) {
    var ids = @ticked_ids.filter(other => other != id)
    if is_ticked { ids.push(id) }
    @ticks = ids.join(" ")
  }

  <title>"Plan a project"</title>
  <header>
    <hgroup>
      <h1>"Plan a project"</h1>
      <p>"Tick your circumstances, and see your risks and how each lesson fared in projects like yours."</p>
    </hgroup>
    if not @ticked_ids.is_empty() {
      <button class="ghost" on.click={@ticks = ""}>"Clear the ticks"</button>
    }
  </header>
  <div class="planner">
    <aside class="stack">
      <div class="card stack">
        <h2>"Your circumstances"</h2>
        <label>
          "Sector"
          <select value={plan_sector(@sector)} on.change={@sector = value}>
            <option value="">"Every sector"</option>
            for choice in Sector.all if plan_sector(choice) is not none {
              <option value={choice.name}>{choice.label}</option>
            }
          </select>
        </label>
        if @choices.is_empty() {
          <p class="muted">"An editor hasn't started the list yet."</p>
        }
        <TickList choices={@choices} is_brief={true}>
          view box(choice) {
            <input
              type="checkbox"
              checked={@ticked_ids.has(choice.id)}
              on.change={set_tick(choice.id, checked)}
            />
          }
        </TickList>
      </div>
      <SavedPlans
        saved={@saved}
        choices={@choices}
        ticked_ids={@ticked_ids}
        sector={plan_sector(@sector)}
        on.open={@ticks = value.ticked_ids.join(" "); @sector = value.sector}
      />
    </aside>
    <div class="stack results">
      if @briefing.ticked.is_empty() {
        <p class="empty">"Tick at least one circumstance to see the matching evidence."</p>
      } else {
        <LikenessPicker likeness={edit @likeness}/>
        <h2>"Risks ({@briefing.risks.size})"</h2>
        if @briefing.risks.is_empty() {
          <p class="muted">"No lesson in view warns against this plan."</p>
        }
        for risk in @briefing.risks key risk.advice.lesson.id {
          <RiskCard risk={risk} ticked={@briefing.ticked}/>
        }
        <h2>"Other lessons"</h2>
        if @briefing.advice.is_empty() {
          <p class="empty">"No other lesson in view cites a project that much like yours."</p>
        }
        for advice in @briefing.advice key advice.lesson.id {
          <AdviceCard advice={advice} ticked={@briefing.ticked}/>
        }
      }
    </div>
  </div>
}

view LikenessPicker(edit likeness: Likeness) {
  <div class="row">
    <span id="likeness" class="muted">"How many of your ticks must a project have?"</span>
    <div class="segmented end" role="group" aria-labelledby="likeness">
      for choice in Likeness.all {
        <button aria-pressed={choice == @likeness} on.click={@likeness = choice}>
          {likeness_label(choice)}
        </button>
      }
    </div>
  </div>
}

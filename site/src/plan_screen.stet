// Where a planner ticks their circumstances. The ticks and the sector are in the address, so a
// link shares them. So is the saved plan that's open, which only its owner can see.
import ../../share/sectors { PlanSector, Sector }
import ../../src/answers { AnsweredPlan }
import ../../src/circumstances
import ../../src/matching { Likeness }
import ../../src/planning { Briefing }
import ../../src/plans { OpenedPlan }
import ./advice_card { AdviceCard, RiskCard }
import ./answer_forms { AnswerDialog, FormerRisks, RiskAnswer, answer_to }
import ./layout { Shell }
import ./saved_plans { SavedPlans }
import ./ticks { TickList }

table likeness_label(likeness: Likeness) -> Str {
  :at_least_one => "At least one"
  :most         => "More than half"
  :all_of_them  => "All of them"
}

fn ids_in(ticks: Str) -> List<Text> { ticks.words().list().map(id => Text(id)) }

// A link may name any sector.
fn plan_sector(named: Sector?) -> PlanSector? { PlanSector.of(try named) }

view PlanScreen(
  edit ticks: Text = "",
  edit sector: Sector? = none,
  edit likeness: Likeness = :most,
  edit plan: Text? = none,
) at "/plan" in Shell {
  live list = await Server.circumstances.list()
  live briefing = await Server.planning.briefing(ids_in(@ticks), @likeness, plan_sector(@sector))
  live saved = await Server.plans.mine()
  live opened_plan = await Server.answers.on_plan(@plan)
  live choices = @list.filter(it => not it.is_retired)
  live ticked_ids = @choices.map(it => it.id).filter(id => ids_in(@ticks).has(id))

  fn set_tick(id: Str, is_ticked: Bool) {
    var ids = @ticked_ids.filter(other => other != id)
    if is_ticked { ids.push(id) }
    @ticks = ids.join(" ")
  }

  fn open(opened: OpenedPlan) {
    @ticks = opened.ticked_ids.join(" ")
    @sector = opened.sector
    @plan = opened.plan.id
  }

  <title>"Plan a project"</title>
  <header>
    <hgroup>
      <h1>"Plan a project"</h1>
      <p>
        "Tick your circumstances, and see your risks and how each lesson fared in projects like yours."
      </p>
    </hgroup>
    if not @ticked_ids.is_empty() {
      <button class="ghost" on.click={@ticks = ""}>"Clear the ticks"</button>
    }
  </header>
  <div class="planner">
    <aside class="stack">
      <div class="card stack">
        <h2>"Your circumstances"</h2>
        <label>
          "Sector"
          <select value={plan_sector(@sector)} on.change={@sector = value}>
            <option value="">"Every sector"</option>
            for choice in Sector.all if plan_sector(choice) is not none {
              <option value={choice.name}>{choice.label}</option>
            }
          </select>
        </label>
        if @choices.is_empty() {
          <p class="muted">"An editor hasn't started the list yet."</p>
        }
        <TickList choices={@choices} is_brief={true}>
          view box(choice) {
            <input
              type="checkbox"
              checked={@ticked_ids.has(choice.id)}
              on.change={set_tick(choice.id, checked)}
            />
          }
        </TickList>
      </div>
      <SavedPlans
        saved={@saved}
        choices={@choices}
        ticked_ids={@ticked_ids}
        sector={plan_sector(@sector)}
        opened={@opened_plan?.opened}
        on.open={open(value)}
        on.save={@plan = value}
      />
    </aside>
    <div class="stack results">
      if @opened_plan is some(found) {
        <PlanBar plan={found} is_shown={is_about(@briefing, found)} on.open={open(found.opened)}/>
      }
      if not @briefing.ticked.is_empty() { <LikenessPicker likeness={edit @likeness}/> }
      <Results key={@opened_plan?.opened.plan.id else ""} briefing={@briefing} plan={@opened_plan}/>
    </div>
  </div>
}

// Answers belong to the plan as it opens. This asks the briefing and not the address, since the
// last briefing stays on the screen until the next has come.
fn is_about(briefing: Briefing, plan: AnsweredPlan) -> Bool {
  briefing.ticked == plan.ticked and briefing.sector == plan.opened.sector
}

view PlanBar(plan: AnsweredPlan, is_shown: Bool, on.open) {
  name = plan.opened.plan.name

  <div class="row plan-bar">
    if is_shown {
      <p>"This is your plan “{name}”. Only you can see its answers."</p>
      <a class="button small end" href="/plan/{plan.opened.plan.id}/sheet">"Risk sheet"</a>
    } else {
      <p>"“{name}” has other ticks or another sector, so its answers aren't shown."</p>
      <button class="small end" on.click={on.open()}>"Open it again"</button>
    }
  </div>
}

view Results(briefing: Briefing, plan: AnsweredPlan?) {
  var answering_id: Text? = none

  if briefing.ticked.is_empty() {
    <p class="empty">"Tick at least one circumstance to see the matching evidence."</p>
  } else {
    <h2>"Risks ({briefing.risks.size})"</h2>
    if briefing.risks.is_empty() {
      <p class="muted">"No lesson in view is a risk to this plan."</p>
    }
  }
  for risk in briefing.risks key risk.advice.lesson.id {
    <RiskCard risk={risk} ticked={briefing.ticked}>
      if plan is some(found) and is_about(briefing, found) {
        <RiskAnswer
          plan_id={found.opened.plan.id}
          risk={risk}
          answer={answer_to(found.answers, risk.advice.lesson.id)}
          on.write={@answering_id = risk.advice.lesson.id}
        />
      }
    </RiskCard>
  }
  if plan is some(found) and is_about(briefing, found) {
    <FormerRisks plan_id={found.opened.plan.id} answers={found.answers}/>
  }
  if not briefing.ticked.is_empty() { <OtherLessons briefing={briefing}/> }
  if plan is some(found) and @answering_id is some(id) {
    <AnswerDialog
      plan_id={found.opened.plan.id}
      lesson_id={id}
      answer={answer_to(found.answers, id)}
      on.close={@answering_id = none}
    />
  }
}

view OtherLessons(briefing: Briefing) {
  <h2>"Other lessons"</h2>
  if briefing.advice.is_empty() {
    <p class="empty">"No other lesson in view cites a project that much like yours."</p>
  }
  for advice in briefing.advice key advice.lesson.id {
    <AdviceCard advice={advice} ticked={briefing.ticked}/>
  }
}

view LikenessPicker(edit likeness: Likeness) {
  <div class="row">
    <span id="likeness" class="muted">"How many of your ticks must a project have?"</span>
    <div class="segmented end" role="group" aria-labelledby="likeness">
      for choice in Likeness.all {
        <button aria-pressed={choice == @likeness} on.click={@likeness = choice}>
          {likeness_label(choice)}
        </button>
      }
    </div>
  </div>
}

// A saved plan's risks and their answers, laid out for paper.
import icons { Icon }
import locale
import page { Window }
import ../../src/answers
import ./advice_card { RiskSummary }
import ./answer_forms { AnswerBox, answer_to }
import ./layout { Shell }
import ./saved_plans { RewordingNotice }

view SheetScreen(id: Text) at "/plan/{id}/sheet" in Shell {
  live sheet = await Server.answers.sheet(id)
  live opened = @sheet.plan.opened

  <title>"Risk sheet: {@opened.plan.name}"</title>
  <header>
    <hgroup>
      <p class="eyebrow">"Risk sheet"</p>
      <h1>{@opened.plan.name}</h1>
    </hgroup>
    <button class="primary" on.click={Window.print()}><Icon name={icons.printer}/>"Print"</button>
  </header>
  <dl class="particulars">
    <dt>"Sector"</dt>
    <dd>{@opened.sector?.label else "Every sector"}</dd>
    <dt>"Ticks"</dt>
    <dd>
      if @sheet.plan.ticked.is_empty() { "None" } else { {@sheet.plan.ticked.join(", ")} }
    </dd>
    <dt>"Date"</dt>
    <dd><Today/></dd>
  </dl>
  <RewordingNotice rewordings={@sheet.rewordings}/>
  <h2>"Risks ({@sheet.risks.size})"</h2>
  if @sheet.risks.is_empty() {
    <p class="muted">"No lesson in view is a risk to this plan."</p>
  }
  for risk in @sheet.risks key risk.advice.lesson.id {
    <article class="risk">
      <RiskSummary risk={risk} counts_supporting={true}/>
      <AnswerBox answer={answer_to(@sheet.plan.answers, risk.advice.lesson.id)}></AnswerBox>
    </article>
  }
}

// The sheet follows the book for as long as it's open, so its date has to keep up.
view Today() {
  var now = Clock.now()

  task keep_up {
    loop {
      await sleep(1m)
      @now = Clock.now()
    }
  }

  {locale.moment_date(@now, style: :long)}
}

// One lesson.
import calls
import router
import widgets/relative_time { RelativeTime }
import widgets/tabs
import ../../src/account
import ../../src/lessons { LessonPage }
import ./citation_forms { CiteDialog }
import ./comparison_table { ComparisonTable }
import ./controls { confirm_deletion }
import ./evidence_sides { EvidenceSides }
import ./history_list { HistoryList }
import ./layout { Shell }
import ./lesson_forms { EditLessonDialog }
import ./where_it_holds { WhereItHolds }

table Part   | label: Str {
  evidence   | "Evidence"
  comparison | "Side by side"
  history    | "History"
}

view LessonScreen(id: Text, edit show: Part = :evidence) at "/lessons/{id}" in Shell {
  live me = await Server.account.me()
  live page = await Server.lessons.one(id)
  live statement = @page.lesson.statement
  live dividing = @page.comparisons.filter(row => row.verdict is :clean).map(row => row.name)
  var is_citing = false

  <title>{@statement.claim}</title>
  <header>
    <hgroup>
      <h1>{@statement.claim}</h1>
      <p>
        "{@statement.sector.label} · by {@page.lesson.author} · "
        <RelativeTime at={@page.lesson.written_at} is_past={true}/>
      </p>
    </hgroup>
    if @page.may_change { <AuthorButtons page={@page}/> }
    if @me.may_evaluate {
      <button class="primary" on.click={@is_citing = true}>"Cite a project"</button>
    }
  </header>
  if not @statement.reasoning.is_blank() { <p class="lede">{@statement.reasoning}</p> }
  <WhereItHolds page={@page} may_edit={@me.may_edit}/>
  <tabs.Tabs
    id="parts"
    aria-label="Parts of this lesson"
    items={Part.all}
    selected={@show}
    on.select={@show = value}
  >
    view label(tab) { {tab.label} }
  </tabs.Tabs>
  <tabs.Panel id="parts">
    match @show {
      :evidence => <EvidenceSides found={@page.evidence} marked={@dividing}/>
      :comparison => <ComparisonTable comparisons={@page.comparisons}/>
      :history => <HistoryList events={@page.history}/>
    }
  </tabs.Panel>
  if @is_citing {
    <CiteDialog lesson={@page.lesson} on.close={@is_citing = false}/>
  }
}

view AuthorButtons(page: LessonPage) {
  live decision = calls.deciding_on(page.lesson)
  var is_editing = false

  <button on.click={@is_editing = true}>"Edit"</button>
  if page.may_delete {
    <button
      class="ghost"
      on.click={
        if await confirm_deletion("this lesson") {
          await Server.lessons.delete(@decision.seen)
          router.push("/")
        }
      }
    >
      "Delete"
    </button>
  }
  if @is_editing {
    <EditLessonDialog
      lesson={page.lesson}
      is_claim_fixed={page.is_claim_fixed}
      on.close={@is_editing = false}
    />
  }
}

// One lesson.
import calls
import router
import widgets/relative_time { RelativeTime }
import ../../src/lessons { LessonPage }
import ./controls { confirm_deletion }
import ./layout { Shell }
import ./lesson_forms { EditLessonDialog }

view LessonScreen(id: Text) at "/lessons/{id}" in Shell {
  live page = await Server.lessons.one(id)
  live statement = @page.lesson.statement

  <title>{@statement.claim}</title>
  <header>
    <hgroup>
      <h1>{@statement.claim}</h1>
      <p>
        "{@statement.sector.label} · written by {@page.lesson.author} "
        <RelativeTime at={@page.lesson.written_at} is_past={true}/>
      </p>
    </hgroup>
    if @page.may_change { <AuthorButtons page={@page}/> }
  </header>
  if not @statement.reasoning.is_blank() { <p class="lede">{@statement.reasoning}</p> }
}

view AuthorButtons(page: LessonPage) {
  live decision = calls.deciding_on(page.lesson)
  var is_editing = false

  <button on.click={@is_editing = true}>"Edit"</button>
  <button
    class="ghost"
    on.click={
      if await confirm_deletion("this lesson") {
        await Server.lessons.delete(@decision.seen)
        router.push("/")
      }
    }
  >
    "Delete"
  </button>
  if @is_editing {
    <EditLessonDialog lesson={page.lesson} on.close={@is_editing = false}/>
  }
}

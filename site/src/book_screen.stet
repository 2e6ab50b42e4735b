// The first screen, which lists every lesson.
import ../../src/account
import ../../src/lessons
import ./layout { Shell }
import ./lesson_forms { NewLessonDialog }

view BookScreen() at "/" in Shell {
  live me = await Server.account.me()
  live list = await Server.lessons.list()
  var is_writing = false

  <header>
    <h1>"The book of lessons"</h1>
    if @me.may_evaluate {
      <button class="primary" on.click={@is_writing = true}>"Write a lesson"</button>
    }
  </header>
  <ul class="list">
    for lesson in @list {
      <li><a href="/lessons/{lesson.id}">{lesson.statement.claim}</a></li>
    }
  </ul>
  if @is_writing { <NewLessonDialog on.close={@is_writing = false}/> }
}

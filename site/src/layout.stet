// The frames around the screens.
import avatar { Avatar }
import icons { Icon }
import router
import widgets/dialog
import widgets/toasts
import widgets/tooltips
import ../../src/account { Me }
import ./role_words
import ./sign_in { SignInAgain }

// Goes around every screen.
pub view Layout(children: view()) {
  <title>"Lessons and Their Limits"</title>
  if Server.session_ended { <SignInAgain/> }

  // An invisible screen keeps its typing and its scroll position.
  <div class.signed-out={Server.session_ended}>children()</div>

  // The last title wins, and the screen's may be private.
  if Server.session_ended { <title>"Sign in again"</title> }
}

// Goes around the screens that need no account.
pub view Doorway(children: view()) in Layout { <main class="flow narrow">children()</main> }

// Goes around the screens that need one.
pub view Shell(children: view()) in Layout {
  live me = await Server.account.me()

  task live { await Server.follow_changes() }

  <div class="shell">
    <header>
      <a class="brand" href="/"><Icon name={icons.scale}/>"Lessons and Their Limits"</a>
      <Navigation me={@me}/>
      <div class="row">
        <a class="who" href="/account" aria-label="Your account">
          <Avatar name={@me.name}/>
          <span class="wide-only">{@me.name}<small>{role_words.title(@me.role)}</small></span>
        </a>
        <button
          class="ghost icon"
          aria-label="Sign out"
          data-tip="Sign out"
          on.click={Server.sign_out("/")}
        >
          <Icon name={icons.log_out}/>
        </button>
      </div>
    </header>
    <main class="flow">children()</main>
  </div>
  <dialog.ConfirmDialog/>
  <toasts.ToastList/>
  <tooltips.Tooltips/>
}

view Navigation(me: Me) {
  live section = Text(router.segments().first() else "lessons")

  <nav>
    <a href="/" aria-current={if @section == "lessons" { "page" }}>
      <Icon name={icons.book_open}/>"Lessons"
    </a>
    <a href="/plan" aria-current={if @section == "plan" { "page" }}>
      <Icon name={icons.compass}/>"Plan"
    </a>
    <a href="/projects" aria-current={if @section == "projects" { "page" }}>
      <Icon name={icons.landmark}/>"Projects"
    </a>
    <a href="/circumstances" aria-current={if @section == "circumstances" { "page" }}>
      <Icon name={icons.tags}/>"Circumstances"
    </a>
    if me.is_admin {
      <a href="/people" aria-current={if @section == "people" { "page" }}>
        <Icon name={icons.users}/>"People"
      </a>
    }
  </nav>
}

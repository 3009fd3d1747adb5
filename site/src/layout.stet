// The frames that go around the screens.
import avatar { Avatar }
import icons { Icon }
import router
import widgets/dialog
import widgets/toasts
import widgets/tooltips
import ../../src/account
import ./sign_in { SignInAgain }

// Goes around every screen.
pub view Layout(children: view()) {
  <title>"Covered"</title>
  if Server.session_ended { <SignInAgain/> }

  // An invisible screen keeps its typing and its scroll position.
  <div class.signed-out={Server.session_ended}>children()</div>
  <dialog.ConfirmDialog/>
  <toasts.ToastList/>
  <tooltips.Tooltips/>

  // The last title wins, and the screen's may be private.
  if Server.session_ended { <title>"Sign in again"</title> }
}

// Goes around the screens that a visitor can reach.
pub view Doorway(children: view()) in Layout {
  <main class="doorway stack">
    <hgroup>
      <p class="wordmark"><Icon name={icons.hard_hat}/>"Covered"</p>
      <p>"Every subcontractor insured, on every day of the job."</p>
    </hgroup>
    children()
  </main>
}

// Goes around the screens that need an account.
pub view Shell(children: view()) in Layout {
  live me = await Server.account.me()

  task live { await Server.follow_changes() }

  <div class="shell side">
    <header>
      <a class="brand" href="/"><Icon name={icons.hard_hat}/>"Covered"</a>
      <nav>
        <a href="/" aria-current={if is_in("jobs") { "page" }}>
          <Icon name={icons.chart_gantt}/>"Jobs"
        </a>
        if @me.is_office {
          <a href="/subcontractors" aria-current={if is_in("subcontractors") { "page" }}>
            <Icon name={icons.truck}/>"Subcontractors"
          </a>
          <a href="/people" aria-current={if is_in("people") { "page" }}>
            <Icon name={icons.users}/>"People"
          </a>
        }
      </nav>
      <div class="row account">
        <Avatar name={@me.name}/>
        <a href="/account">{@me.name}</a>
        <button class="ghost small end" on.click={Server.sign_out("/")}>"Sign out"</button>
      </div>
    </header>
    <main class="flow">children()</main>
  </div>
}

fn is_in(section: Str) -> Bool { (router.segments().first() else "jobs") == section }

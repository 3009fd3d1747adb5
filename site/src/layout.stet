// The frames that go around the screens.
import avatar { Avatar }
import icons { Icon }
import router
import widgets/dialog
import widgets/toasts
import widgets/tooltips
import ../../src/account
import ./sign_in { SignInAgain }
import ./unlinked { is_unlinked }

// Goes around every screen.
pub view Layout(children: view()) {
  <title>"Covered"</title>
  if Server.session_ended { <SignInAgain/> }

  // An invisible screen keeps its typing and its scroll position.
  <div class.signed-out={Server.session_ended}>children()</div>
  <dialog.ConfirmDialog/>
  <toasts.ToastList/>
  <tooltips.Tooltips/>

  // The last title wins, and the screen's may be private.
  if Server.session_ended { <title>"Sign in again"</title> }
}

// Goes around the screens that a visitor can reach.
pub view Doorway(children: view()) in Layout { <Branded>children()</Branded> }

pub view Branded(children: view()) {
  <main class="doorway stack">
    <hgroup>
      <p class="wordmark"><Icon name={icons.hard_hat}/>"Covered"</p>
      <p>"Every subcontractor insured, on every day of the job."</p>
    </hgroup>
    children()
  </main>
}

// Goes around the screens that need an account.
pub view Shell(children: view()) in Layout {
  live me = await Server.account.me()
  live to_do = @me.policies_to_do

  task live { await Server.follow_changes() }

  <div class="shell side">
    <header>
      <a class="brand" href="/"><Icon name={icons.hard_hat}/>"Covered"</a>
      <nav>
        <NavLink section="jobs" href="/"><Icon name={icons.chart_gantt}/>"Jobs"</NavLink>
        if not is_unlinked(@me) {
          <NavLink section="gaps" href="/gaps"><Icon name={icons.triangle_alert}/>"Gaps"</NavLink>
          <NavLink section="policies" href="/policies">
            <Icon name={icons.shield_check}/>
            "Policies"
            if @to_do > 0 {
              <span class="badge warning" data-tip="Waiting for you">"{@to_do}"</span>
            }
          </NavLink>
        }
        if @me.is_office {
          <NavLink section="subcontractors" href="/subcontractors">
            <Icon name={icons.truck}/>"Subcontractors"
          </NavLink>
          <NavLink section="people" href="/people"><Icon name={icons.users}/>"People"</NavLink>
        }
      </nav>
      <div class="row account">
        <Avatar name={@me.name}/>
        <a href="/account">{@me.name}</a>
        <button class="ghost small end" on.click={Server.sign_out("/")}>"Sign out"</button>
      </div>
    </header>
    <main class="flow">children()</main>
  </div>
}

view NavLink(section: Str, children: view(), ...a) {
  live is_current = (router.segments().first() else "jobs") == section

  <a aria-current={if @is_current { "page" }} ...>
    children()
  </a>
}

// The page. Each screen is a view with an address, in one of the files that's imported here.
import calls { CallError }
import site
import widgets/dialog
import ../../src/people
import ./layout { Branded, Layout }
import ./account_screen
import ./companies_screen
import ./company_screen
import ./gaps_screen
import ./job_screen
import ./jobs_screen
import ./people_screen
import ./policies_screen
import ./policy_screen
import ./reset_screens
import ./sign_in { SignInForm }

// One slip mustn't let a subcontractor see every company, or lock someone out of the office.
claim before Server.people.set_role(_, _) { dialog.confirm returned true }

// The page's settings, which an ordinary app leaves as they are.
const config = site.Config {}

// This takes a screen's place if there's no such address, or if a query that the screen awaits is
// refused.
view ErrorPage(error: CallError) at else in Layout {
  // If a session has just ended, the layout is already offering a sign-in.
  if error.kind is :signed_out and not Server.session_ended {
    <Branded><SignInForm/></Branded>
  } else {
    <div class="doorway stack"><h1>{error.message}</h1><a href="/">"Go to the jobs"</a></div>
  }
}

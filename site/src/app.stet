// The page. Each screen is a view with an address, in one of the files that are imported here.
import calls { CallError }
import site
import widgets/dialog
import ./layout { Layout }
import ./account_screen
import ./club_screen
import ./group_screen
import ./home_screen
import ./month_screen
import ./overview_screen
import ./people_screen
import ./project_screen
import ./projects_screen
import ./readings_screen
import ./reset_screens
import ./welcome { Welcome }

const config = site.Config {}

// A click beside one of these closes it, which would throw away what was typed there.
claim never uses dialog.Dialog
claim never uses dialog.Sheet

// This takes a screen's place if there's no such address, or if a query that the screen awaits is
// refused.
view ErrorPage(error: CallError) at else in Layout {
  // If a session has just ended, the layout is already offering a sign-in.
  if error.kind is :signed_out and not Server.session_ended {
    <Welcome/>
  } else {
    <div class="stack error-page">
      <h1>{error.message}</h1>
      <a href="/">"Go to the overview"</a>
    </div>
  }
}

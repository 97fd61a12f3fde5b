// The page. Each screen is a view with an address, in one of the files that's imported here.
import calls { CallError }
import site
import ./account_screen
import ./checklist_screen
import ./home_screen
import ./join_screen
import ./layout { Layout }
import ./line_screen
import ./mistakes_screen
import ./people_screen
import ./reset_screens
import ./review_screen
import ./run_screen
import ./runs_screen
import ./team_screen
import ./welcome { Welcome }

const config = site.Config {}

// This takes a screen's place if there's no such address, or if a query that the screen awaits is
// refused.
view ErrorPage(error: CallError) at else in Layout {
  // If a session has just ended, the layout is already offering a sign-in.
  if error.kind is :signed_out and not Server.session_ended {
    <Welcome/>
  } else {
    <div class="stack message-page">
      <h1>{error.message}</h1>
      <a class="button" href="/">"Go to your checklists"</a>
    </div>
  }
}

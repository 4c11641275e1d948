// The page. Each screen is a view with an address. To add one, write it in a file of its own and
// import that file here.
import calls { CallError }
import site
import ./layout { Layout }
import ./account_screen
import ./colleague_screen
import ./flows_screen
import ./overlooked_screen
import ./people_screen
import ./place_notes_screen
import ./ranking_screen
import ./reports_screen
import ./reset_screens
import ./teams_screen
import ./wall_screen
import ./welcome { WaitingForTeam, Welcome }

// The page's settings, which an ordinary app leaves as they are.
const config = site.Config {}

// This takes a screen's place if there's no such address, or if a query that the screen awaits is
// refused.
view ErrorPage(error: CallError) at else in Layout {
  // If a session has just ended, the layout is already offering a sign-in.
  if error.kind is :signed_out and not Server.session_ended {
    <Welcome/>
  } else if error.code == "no_team" {
    <WaitingForTeam reason={error.message}/>
  } else {
    <main class="flow narrow">
      <h1>{error.message}</h1>
      <a href="/">"Go to the wall"</a>
    </main>
  }
}

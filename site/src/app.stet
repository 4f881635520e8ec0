// The page. Each screen is a view with an address. Each is in one of the files that's imported
// here.
import calls { CallError }
import site
import ./layout { Layout }
import ./account_screen
import ./book_screen
import ./code_screen
import ./desk_screen
import ./log_screen
import ./people_screen
import ./proposals_screen
import ./propose_screen
import ./remark_screen
import ./reset_screens
import ./review_screen
import ./welcome { Welcome }

// The page's settings, which an ordinary app leaves as they are.
const config = site.Config {}

// This takes a screen's place if there's no such address, or if a query that the screen awaits is
// refused.
view ErrorPage(error: CallError) at else in Layout {
  // If a session has just ended, the layout is already offering a sign-in.
  if error.kind is :signed_out and not Server.session_ended {
    <main class="flow"><Welcome/></main>
  } else {
    <main class="flow narrow">
      <h1>{error.message}</h1>
      <p><a class="button" href="/">"Go to the desk"</a></p>
    </main>
  }
}

// The page. Each screen is a view with an address. To add one, write it in a file of its own and
// import that file here.
import calls { CallError }
import site
import widgets/dialog
import ../../src/planning
import ./layout { Layout, LobbyFrame }
import ./account_screen
import ./bench_screen
import ./contest_form
import ./contest_layout
import ./home_screen
import ./paths_screens
import ./people_screen
import ./pouring_screen
import ./reset_screens
import ./run_screen
import ./sign_in { SignInForm }
import ./standings_screen

// Marking can't be undone, and only the steward knows what's on the sheet that they poured from.
claim before Server.planning.mark_poured(_, _, _) { dialog.confirm returned true }

// The page's settings, which an ordinary app leaves as they are.
const config = site.Config {}

// This takes a screen's place if there's no such address, or if a query that the screen awaits is
// refused. It's drawn in whichever layouts weren't refused, so it brings its own frame.
view ErrorPage(error: CallError) at else in Layout {
  // If a session has just ended, the layout is already offering a sign-in.
  if error.kind is :signed_out and not Server.session_ended {
    <LobbyFrame><SignInForm/></LobbyFrame>
  } else {
    <div class="problem">
      <h1>{error.message}</h1>
      <a href="/">"Go to the contests"</a>
    </div>
  }
}

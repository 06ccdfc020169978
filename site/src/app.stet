// The page. Each screen is a view with an address. To add one, write it in a file of its own and
// import that file here.
import calls { CallError }
import site
import widgets/dialog
import ../../src/bottles
import ../../src/pouring
import ./layout { Entrance, Layout }
import ./account_screen
import ./bottle_screen
import ./mixtures_screen
import ./people_screen
import ./planner_screen
import ./removed_screens
import ./reset_screens
import ./sheet_screen
import ./shelf_screen
import ./sign_in { SignInForm }
import ./streams_screen

// Neither can be undone, so no screen may do them without asking.
claim before Server.pouring.record(_) { dialog.confirm returned true }
claim before Server.bottles.remove(_) { dialog.confirm returned true }

// The page's settings, which an ordinary app leaves as they are.
const config = site.Config {}

// This takes a screen's place if there's no such address, or if a query that the screen awaits is
// refused.
view ErrorPage(error: CallError) at else in Layout {
  <Entrance>
    // If a session has just ended, the layout is already offering a sign-in.
    if error.kind is :signed_out and not Server.session_ended {
      <SignInForm/>
    } else {
      <h2>{error.message}</h2>
      <a href="/">"Go to the shelf"</a>
    }
  </Entrance>
}

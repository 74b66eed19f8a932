// The page. Each screen is a view with an address. To add one, write it in a file of its own and
// import that file here.
import calls { CallError }
import site
import ../../src/copies
import ./layout { Porch, Shell }
import ./account_screen
import ./card_screen
import ./cards_screen
import ./catalog_screen
import ./drive_screen
import ./drives_screen
import ./history_screen
import ./interview_screen
import ./listening_screen
import ./people_screen
import ./plan_screen
import ./reset_screens
import ./risks_screen
import ./sign_in { SignInForm }

// No button sends a check without saying which copy the window knows of. good_check.stet sends them
// all, but the claim has to be in this file to cover every screen.
claim before Server.copies.mark_good(known_at: known_at) { known_at is not none }

// The page's settings, which an ordinary app leaves as they are.
const config = site.Config {}

// This takes a screen's place if there's no such address, or if a query that the screen awaits is
// refused.
view ErrorPage(error: CallError) at else in Shell {
  // If a session has just ended, the layout is already offering a sign-in.
  if error.kind is :signed_out and not Server.session_ended {
    <Porch><SignInForm/></Porch>
  } else {
    <h1>{error.message}</h1>
    <a href="/">"Go to the register"</a>
  }
}

// The page. Each screen is a view with an address. To add one, write it in a file of its own and
// import that file here.
import calls { CallError }
import site
import ./layout { Entrance }
import ./account_screen
import ./attempts_screen
import ./class_screen
import ./editor_screens
import ./leaderboard_screen
import ./old_drafts
import ./orders_screen
import ./people_screen
import ./planner_screen
import ./reset_screens
import ./results_screens
import ./sign_in { SignInForm }

// Trainers and cooks may share a device, so what a trainer hasn't saved mustn't outlast their
// visit.
const config = site.Config { erase_unsent_at_sign_out: true }

// This takes a screen's place if there's no such address, or if a query that the screen awaits is
// refused.
view ErrorPage(error: CallError) at else in Entrance {
  // If a session has just ended, the layout is already offering a sign-in.
  if error.kind is :signed_out and not Server.session_ended {
    <SignInForm/>
  } else {
    <h1>{error.message}</h1>
    <a href="/">"Go to the orders"</a>
  }
}

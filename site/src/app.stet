// The page. Each screen is a view with an address, in one of the files that's imported here.
import calls { CallError }
import site
import ./layout { Entrance, Layout }
import ./account_screen
import ./book_screen
import ./day_screen
import ./days_screen
import ./gate_screen
import ./guests_screen
import ./home_screen
import ./household_screen
import ./households_screen
import ./people_screen
import ./reset_screens
import ./season_screen
import ./sign_in { SignInForm }

const config = site.Config {}

// This takes a screen's place if there's no such address, or if a query that the screen awaits is
// refused.
view ErrorPage(error: CallError) at else in Layout {
  // If a session has just ended, the layout is already offering a sign-in.
  if error.kind is :signed_out and not Server.session_ended {
    <Entrance><SignInForm/></Entrance>
  } else {
    <div class="empty"><h1>{error.message}</h1><a href="/">"Back to the pool"</a></div>
  }
}

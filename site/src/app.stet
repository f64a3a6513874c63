// The page. Each screen is a view with an address. To add one, write it in a file of its own and
// import that file here.
import calls { CallError }
import site
import ./layout { Narrow }
import ./account_screen
import ./closure_editor
import ./closures_screen
import ./guide_screen
import ./network_screen
import ./people_screen
import ./report_screen
import ./reports_screen
import ./reset_screens
import ./review_screen
import ./route_editor
import ./routes_screen
import ./segment_screen
import ./sign_in { SignInForm }
import ./split_screen

const config = site.Config {}

// This takes a screen's place if there's no such address, or if a query that the screen awaits is
// refused.
view ErrorPage(error: CallError) at else in Narrow {
  // If a session has just ended, the layout is already offering a sign-in.
  if error.kind is :signed_out and not Server.session_ended {
    <SignInForm/>
  } else {
    <h1>{error.message}</h1>
    <a href="/">"See all the routes"</a>
  }
}

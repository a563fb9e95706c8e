// The page. Each screen is a view with an address. To add one, write it in a file of its own and
// import that file here.
import calls { CallError }
import site
import ../../src/reports
import ./form_report
import ./layout { Layout }
import ./account_screen
import ./guide_screen
import ./logbook_screens
import ./people_screen
import ./plan_screens
import ./report_screen
import ./reset_screens
import ./sign_in { SignInForm }
import ./tick_off
import ./trouble_screen
import ./walk_screen
import ./walks_screen

// No screen sends a report that it has put together by itself.
claim before Server.reports.submit(sent) {
  form_report.to_report returned sent or tick_off.to_report returned sent
}

// The page's settings, which an ordinary app leaves as they are.
const config = site.Config {}

// This takes a screen's place if there's no such address, or if a query that the screen awaits is
// refused.
view ErrorPage(error: CallError) at else in Layout {
  // If a session has just ended, the layout is already offering a sign-in.
  if error.kind is :signed_out and not Server.session_ended {
    <SignInForm/>
  } else {
    <h1>{error.message}</h1>
    <a href="/">"See all the walks"</a>
  }
}

// The page. Each screen is a view with an address. Its file has to be imported here.
import calls { CallError }
import site
import ../../src/decisions
import ./account_screen
import ./cell_panel
import ./changes_screen
import ./column_screen
import ./drawing_screen
import ./findings_screen
import ./grid_screen
import ./history_screen
import ./home_screen
import ./layout { Doorway, Layout }
import ./opened_release_screens
import ./outline_screen
import ./people_screen
import ./reading { Reading }
import ./release_list_screen
import ./request_screens
import ./reset_screens
import ./sign_in { SignInForm }
import ./ticks { Ticks }
import ./try_screen

// On any screen, a decision is only sent for a version that the person has read.
claim before Server.decisions.agree(_, sent) {
  any Reading.seen returned some(seen) { seen == sent }
}

claim before Server.decisions.object(_, sent, _) {
  any Reading.seen returned some(seen) { seen == sent }
}

// A press in a column's list only sends lines that are ticked, each of which has been read.
claim before Server.decisions.agree_column(_, _, sent, _) {
  any Ticks.seen returned seen { seen == sent }
}

// The page's settings.
const config = site.Config {}

// This takes a screen's place if there's no such address, or if a query that the screen awaits is
// refused.
view ErrorPage(error: CallError) at else in Layout {
  // If a session has just ended, the layout is already offering a sign-in.
  if error.kind is :signed_out and not Server.session_ended {
    <Doorway><SignInForm/></Doorway>
  } else {
    <div class="empty error-page">
      <h1>{error.message}</h1>
      <a href="/">"Go to the sequences"</a>
    </div>
  }
}

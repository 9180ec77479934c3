// The page. Each screen is a view with an address. To add one, write it in a file of its own and
// import that file here.
import calls { CallError }
import icons { Icon }
import site
import ./account_screen
import ./away_screen
import ./backlog_screen
import ./board_screen
import ./history_screens
import ./insights_screen
import ./layout { Layout }
import ./people_screen
import ./reset_screens
import ./settings_screen
import ./sign_in { SignInForm }

// The page's settings, which an ordinary app leaves as they are.
const config = site.Config {}

// This takes a screen's place if there's no such address, or if a query that the screen awaits is
// refused.
view ErrorPage(error: CallError) at else in Layout {
  <div class="stack lobby">
    // If a session has just ended, the layout is already offering a sign-in.
    if error.kind is :signed_out and not Server.session_ended {
      <hgroup class="pitch">
        <Icon name={icons.handshake}/>
        <h1>"Promises for the Week"</h1>
        <p>"Promise what you can finish, and earn room for more."</p>
      </hgroup>
      <SignInForm/>
    } else {
      <h1>{error.message}</h1>
      <a href="/">"Go to the board"</a>
    }
  </div>
}

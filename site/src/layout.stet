// What the screens share.
import avatar { Avatar }
import icons { Icon }
import router
import widgets/dialog
import widgets/toasts
import widgets/tooltips
import ../../src/account
import ./sign_in { SignInAgain }

// Goes around every screen.
pub view Layout(children: view()) {
  <title>"Promises for the Week"</title>
  if Server.session_ended { <SignInAgain/> }

  // An invisible screen keeps its typing and its scroll position.
  <div class.signed-out={Server.session_ended}>children()</div>

  // The last title wins, and the screen's may be private.
  if Server.session_ended { <title>"Sign in again"</title> }
}

// Goes around the screens that need no account.
pub view Lobby(children: view()) in Layout { <main class="stack lobby">children()</main> }

// Goes around the screens that need an account.
pub view Shell(children: view()) in Layout {
  live name = await Server.account.my_name()
  live is_lead = await Server.account.is_lead()

  // Shows what the rest of the team does meanwhile.
  task live { await Server.follow_changes() }

  <div class="shell">
    <header>
      <a class="brand" href="/"><Icon name={icons.handshake}/>"Promises"</a>
      <Navigation is_lead={@is_lead}/>
      <div class="row">
        <a class="row account-link" href="/account" aria-label="Your account">
          <Avatar name={@name}/>
          <span class="account-name">{@name}</span>
        </a>
        <button
          class="ghost icon"
          aria-label="Sign out"
          data-tip="Sign out"
          on.click={Server.sign_out("/")}
        >
          <Icon name={icons.log_out}/>
        </button>
      </div>
    </header>
    <main class="flow">children()</main>
  </div>
  <dialog.ConfirmDialog/>
  <toasts.ToastList/>
  <tooltips.Tooltips/>
}

view Navigation(is_lead: Bool) {
  live section = router.segments().first() else ""

  <nav>
    <a href="/" aria-current={if @section == "" { "page" }}>
      <Icon name={icons.calendar_check}/>"This week"
    </a>
    <a href="/backlog" aria-current={if @section == "backlog" { "page" }}>
      <Icon name={icons.inbox}/>"Backlog"
    </a>
    <a href="/away" aria-current={if @section == "away" { "page" }}>
      <Icon name={icons.calendar_off}/>"Away"
    </a>
    <a href="/weeks" aria-current={if @section == "weeks" { "page" }}>
      <Icon name={icons.archive}/>"History"
    </a>
    <a href="/insights" aria-current={if @section == "insights" { "page" }}>
      <Icon name={icons.chart_column}/>"Insights"
    </a>
    if is_lead {
      <a href="/people" aria-current={if @section == "people" { "page" }}>
        <Icon name={icons.users}/>"People"
      </a>
      <a href="/settings" aria-current={if @section == "settings" { "page" }}>
        <Icon name={icons.settings}/>"Settings"
      </a>
    }
  </nav>
}

// An input and its label. If what's typed is refused, Stet puts the reason after the label, inside
// the div.
pub view Field(label: Str, ...input) {<div><label>{label} <input .../></label></div>}

// A row's button. Its tooltip is the verb, and a screen reader also hears what it acts on.
pub view IconButton(verb: Str, subject: Str, icon: icons.Drawing, ...button) {
  <button class="ghost icon small" aria-label="{verb} {subject}" data-tip={verb} ...>
    <Icon name={icon}/>
  </button>
}

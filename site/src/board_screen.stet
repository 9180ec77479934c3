// The first screen: this week's promises, the viewer's own first.
import ../../src/board
import ../../src/outcomes
import ./lanes { TeamLanes }
import ./layout { Shell }
import ./limit_card { LimitCard }
import ./my_promises { MyPromises }
import ./promise_parts { own_standing }
import ./reasons { OwedReasons }
import ./week_header { WeekHeader }

view BoardScreen() at "/" in Shell {
  live shown = await Server.board.current()
  live owed = await Server.outcomes.owed()
  live mine = own_standing(@shown)
  live others = @shown.standings.filter(it => it.person_id != @shown.viewer_id)

  <title>"This week"</title>
  if not @shown.is_set_up {
    <NotSetUp is_lead={@shown.viewer_is_lead}/>
  } else {
    <WeekHeader shown={@shown}/>
    if @mine is some(mine) {
      <div class="desk">
        if @owed.is_empty() {
          <MyPromises shown={@shown} standing={mine}/>
        } else {
          <OwedReasons misses={@owed}/>
        }
        <LimitCard standing={mine} stage={@shown.week.stage}/>
      </div>
    }
    <TeamLanes title="Your teammates" shown={@shown} standings={@others}/>
  }
}

view NotSetUp(is_lead: Bool) {
  <h1>"Welcome"</h1>
  <ol class="how-it-works">
    <li class="card">
      <h2>"1. Promise"</h2>
      "On Monday, everyone chooses their tasks and sizes them in points, up to their limit."
    </li>
    <li class="card">
      <h2>"2. Deliver"</h2>
      "The lead locks the week. From then on, nobody can remove or resize a promise."
    </li>
    <li class="card">
      <h2>"3. Learn"</h2>
      "The lead closes the week. Each miss gets a reason, and what was finished sets the next limit."
    </li>
  </ol>
  if is_lead {
    <p><a class="button primary" href="/settings">"Set the starting limit"</a></p>
  } else {
    <p class="alert">"You can make promises as soon as your lead has set the starting limit."</p>
  }
}

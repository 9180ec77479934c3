// A week's title, and the stage that it has reached.
import icons { Icon }
import ../../share/promise { Stage }
import ../../src/board { Board }
import ./lead_buttons { CloseButton, LockButton }
import ./promise_parts { is_over }
import ./words

pub view WeekHeader(shown: Board) {
  <header>
    <hgroup>
      <h1>{words.week_title(shown.week.monday)}</h1>
      <p>
        "{advice(shown.week.stage)} "
        if shown.week.stage is :planning and shown.week.number > 1 {
          <a href="/weeks/{shown.week.number - 1}">"See the last results"</a>
        }
      </p>
    </hgroup>
    <div class="row week-controls">
      <Stages current={shown.week.stage}/>

      // Each button starts over when it comes on, or the put-back or the tick that turned it on
      // would count as a change that the lead hadn't seen, and stop their first press.
      if shown.viewer_is_lead and shown.week.stage is :planning {
        <LockButton shown={shown} key={shown.standings.any(is_over)}/>
      }
      if shown.viewer_is_lead and shown.week.stage is :locked {
        <CloseButton shown={shown} key={shown.close_refusal is none}/>
      }
    </div>
  </header>
}

table advice(stage: Stage) -> Str {
  :planning => "Choose what you'll finish. You can change your mind until the lock."
  :locked   => "The promises are fixed. Tick each one off when it's completely done."
  :closed   => "The results are final. Only finished tasks earned their points."
}

view Stages(current: Stage) {
  <ol class="stages" aria-label="Stage">
    for stage in Stage.all key stage {
      <li aria-current={if stage == current { "step" }}>
        match stage {
          :planning => { <Icon name={icons.pencil_line}/> "Planning" }
          :locked => { <Icon name={icons.lock}/> "Locked" }
          :closed => { <Icon name={icons.flag}/> "Closed" }
        }
      </li>
    }
  </ol>
}

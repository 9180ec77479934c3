// Making a promise, changing it and putting it back, while the week is being planned.
import calls
import editing { Draft }
import icons
import widgets/dialog
import ../../src/board { Card }
import ../../src/planning { Terms }
import ./layout { IconButton }
import ./promise_parts { MissedBefore, PointsChip }
import ./words

// The form is offered even when nothing is left, since the server's refusal says why.
pub view NewPromiseForm(week: Int, points_left: Int, is_away: Bool) {
  <form
    class="promise-form"
    on.submit={
      await Server.planning.promise_new(week, form)
      form.reset()
      Window.focus("new-promise")
    }
  >
    <div>
      <input
        id="new-promise"
        name="title"
        aria-label="Task"
        placeholder="What will you finish?"
        autocomplete="off"
        required
      />
    </div>
    <div>
      <input name="points" inputmode="numeric" aria-label="Points" placeholder="Points" required/>
    </div>
    <button class="primary">"Promise"</button>
  </form>
  <small class="muted points-left">
    if points_left > 0 {
      "You have {words.points(points_left)} left to promise."
    } else if points_left < 0 {
      "You're over your limit, so you can't add or enlarge a promise."
    } else if is_away {
      "You're away all week, so there's nothing to promise."
    } else {
      "You're at your limit. To take on something else, put a task back first."
    }
  </small>
}

pub view PlannedPromise(card: Card) {
  var is_editing = false

  <li tabindex="-1">
    if @is_editing {
      <TermsEditor card={card} on.close={@is_editing = false}/>
    } else {
      <div class="what">
        <span class="title">{card.title}</span>
        <MissedBefore times={card.times_missed}/>
      </div>
      <PointsChip points={card.points}/>
      <IconButton
        verb="Edit"
        subject={card.title}
        icon={icons.pencil}
        on.click={@is_editing = true}
      />
      <PutBackButton card={card} is_own={true}/>
    }
  </li>
}

// A lead can't make someone else's promise again, so is asked before putting it back.
pub view PutBackButton(card: Card, is_own: Bool) {
  live decision = calls.deciding_on(card)
  live question = "Put “{card.title}” back in the backlog?"

  <IconButton
    verb="Put back"
    subject={card.title}
    icon={icons.undo_2}
    on.click={
      if is_own or await dialog.confirm(@question, accept: "Put it back") {
        await Server.planning.put_back(@decision.seen)
      }
    }
  />
}

view TermsEditor(card: Card, on.close) {
  var draft = Draft.of(Terms { title: card.title, points: card.points })

  <form
    class="promise-form"
    edits={edit @draft}
    key={card.task_id}
    on.submit={
      await Server.planning.revise(card.week, card.task_id, form)
      on.close()
    }
  >
    <div><input aria-label="New title" value={edit @draft.title} required autofocus/></div>
    <div>
      <input aria-label="New size" inputmode="numeric" value={edit @draft.points} required/>
    </div>
    <div class="buttons">
      <button>"Save"</button>
      <button type="button" class="ghost" on.click={on.close()}>"Cancel"</button>
    </div>
  </form>
}

// Giving the reason for a miss, and showing it.
import editing { Draft }
import icons { Icon }
import ../../share/promise { Note, Reason }
import ../../src/board { Card }
import ../../src/outcomes { Explanation }
import ./promise_parts { PointsChip }
import ./typing_dialog { TypingDialog }

pub view OwedReasons(misses: List<Card>) {
  <section class="card stack owed">
    <hgroup>
      <h2>"You owe the team {misses.size.with_noun("reason", "reasons")}"</h2>
      <p>"Say what got in the way, and you can make promises again."</p>
    </hgroup>
    <ul class="promises" tabindex="-1">
      for card in misses {
        <li>
          <div class="what"><span class="title">{card.title}</span></div>
          <PointsChip points={card.points}/>
          <ExplainButton card={card} note="" class="primary"/>
        </li>
      }
    </ul>
  </section>
}

pub view GivenReason(card: Card, note: Note) {
  if card.progress.reason() is some(reason) { <small class="reason">{reason.label}</small> }
  if not note.is_empty() {
    <small class="note" tabindex="0" data-tip="Only its owner and the leads can read this.">
      <Icon name={icons.eye_off}/>
      {note}
    </small>
  }
}

// `prompt` is what the button says until there's a reason.
pub view ExplainButton(card: Card, note: Note, prompt: Str = "Give a reason", ...button) {
  live label = if card.progress is :explained(_) { "Edit reason" } else { prompt }
  var is_open = false

  <button aria-label="{@label}: {card.title}" on.click={@is_open = true} ...>{@label}</button>
  if @is_open {
    <ReasonDialog card={card} note={note} on.close={@is_open = false}/>
  }
}

view ReasonDialog(card: Card, note: Note, on.close) {
  var draft = Draft.of(Explanation { reason: card.progress.reason(), note })

  <TypingDialog
    label="What got in the way?"
    has_typing={@draft.note.text() != note}
    on.close={on.close()}
  >
    <form
      edits={edit @draft}
      key={"{card.week}/{card.task_id}"}
      data-never-store=""
      on.submit={
        await Server.outcomes.explain(card.task_id, card.week, form)
        on.close()
      }
    >
      <hgroup><h2>"What got in the way?"</h2><p>{card.title}</p></hgroup>
      <label>
        "Reason"
        <select value={edit @draft.reason} required autofocus>
          <option value="">"Choose the closest…"</option>
          for reason in Reason.all key reason {
            <option value={reason.name}>{reason.label}</option>
          }
        </select>
      </label>
      <div>
        <label>"Private note" <textarea rows="3" value={edit @draft.note}></textarea></label>
        <small class="muted">
          "The team sees the reason. Only you and the leads see the note, which is optional."
        </small>
      </div>
      <footer>
        <button type="button" on.click={on.close()}>"Cancel"</button>
        <button class="primary">"Save reason"</button>
      </footer>
    </form>
  </TypingDialog>
}

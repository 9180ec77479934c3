// One of the viewer's promises in a locked week.
import widgets/dialog
import ../../share/promise { Note }
import ../../src/board { Card }
import ../../src/outcomes
import ./promise_parts { PointsChip }
import ./reasons { ExplainButton, GivenReason }

pub view LockedPromise(card: Card, note: Note) {
  // A tick shows at once, and goes back if the server refuses it.
  live is_finished = Server.outcomes.set_finished.pending_for(card.task_id)?.is_finished
    else (card.progress is :finished)

  <li class.ticked={@is_finished}>
    <div class="what">
      <label>
        <input
          type="checkbox"
          checked={@is_finished}
          on.change={
            if not checked or note.is_empty() {
              Server.outcomes.set_finished(card.task_id, card.week, checked)
            } else if await agrees_to_lose_note(card) {
              Server.outcomes.set_finished(card.task_id, card.week, true, may_delete_note: true)
            }
          }
        />
        <span class="title">{card.title}</span>
      </label>
      <GivenReason card={card} note={note}/>
    </div>
    if not @is_finished {
      <ExplainButton card={card} note={note} prompt="I won't make it" class="small"/>
    }
    <PointsChip points={card.points}/>
  </li>
}

fn agrees_to_lose_note(card: Card) -> Bool {
  await dialog.confirm(
    "Is “{card.title}” finished after all?",
    detail: "Ticking it off deletes your reason and your private note.",
    accept: "Tick it off",
  )
}

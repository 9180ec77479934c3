// The viewer's own promises, and what they can do with them.
import ../../src/board { Board, Standing }
import ./backlog_picker { BacklogPicker }
import ./locked_promise { LockedPromise }
import ./planning_forms { NewPromiseForm, PlannedPromise }
import ./promise_parts {
  Circumstances, Meter, cards_of, days_worked, note_on, points_left, summary,
}

pub view MyPromises(shown: Board, standing: Standing) {
  live week = shown.week
  live cards = cards_of(@week, standing)

  <section class="card stack mine">
    <header class="row">
      <h2>"Your promises"</h2>
      <p class="end muted summary">{summary(standing, @week.stage)}</p>
    </header>
    <Meter week={@week} standing={standing}/>
    <Circumstances standing={standing}/>
    if @cards.is_empty() {
      <p class="empty">"You haven't promised anything this week."</p>
    }
    <ul class="promises" tabindex="-1">
      for card in @cards {
        if @week.stage is :planning {
          <PlannedPromise card={card}/>
        } else {
          <LockedPromise card={card} note={note_on(shown, card)}/>
        }
      }
    </ul>
    if @week.stage is :planning {
      <NewPromiseForm
        week={@week.number}
        points_left={points_left(standing)}
        is_away={days_worked(standing) == 0}
      />
      <BacklogPicker week={@week.number} points_left={points_left(standing)}/>
    }
  </section>
}

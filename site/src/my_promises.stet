// The viewer's own promises, and what they can do with them.
import ../../src/board { Card, Standing, Week }
import ../../src/planning
import ./promise_parts { Meter, PointsChip, cards_of, summary }
import ./words

pub view MyPromises(week: Week, standing: Standing) {
  live cards = cards_of(week, standing)

  <section class="card stack mine">
    <header class="row">
      <h2>"Your promises"</h2>
      <p class="end muted summary">{summary(standing, week.stage)}</p>
    </header>
    <Meter week={week} standing={standing}/>
    if @cards.is_empty() {
      <p class="empty">"You haven't promised anything this week."</p>
    }
    <ul class="promises" tabindex="-1">
      for card in @cards { <PlannedPromise card={card}/> }
    </ul>
    if week.stage is :planning {
      <NewPromiseForm week={week.number} points_left={standing.limit - standing.tally.promised}/>
    }
  </section>
}

view PlannedPromise(card: Card) {
  <li>
    <div class="what"><span class="title">{card.title}</span></div>
    <PointsChip points={card.points}/>
  </li>
}

// The form is offered even when nothing is left, since the server's refusal says why.
view NewPromiseForm(week: Int, points_left: Int) {
  <form
    class="promise-form"
    on.submit={
      await Server.planning.promise_new(week, form)
      form.reset()
      Window.focus("new-promise")
    }
  >
    <div>
      <input
        id="new-promise"
        name="title"
        aria-label="Task"
        placeholder="What will you finish?"
        autocomplete="off"
        required
      />
    </div>
    <div>
      <input name="points" inputmode="numeric" aria-label="Points" placeholder="Points" required/>
    </div>
    <button class="primary">"Promise"</button>
  </form>
  <small class="muted points-left">
    if points_left > 0 {
      "You have {words.points(points_left)} left to promise."
    } else {
      "You're at your limit. To take on something else, put a task back first."
    }
  </small>
}

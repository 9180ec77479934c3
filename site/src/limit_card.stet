// Shows someone how their limit was worked out, and where it's heading.
import ../../share/limit { limit_after, weeks_that_count }
import ../../share/promise { Stage }
import ../../src/board { Standing }
import ./promise_parts { percent }
import ./words

pub view LimitCard(standing: Standing, stage: Stage) {
  live weeks_to_go = weeks_that_count - standing.recent.size

  <section class="card limit-card">
    <h2>"Your limit"</h2>
    <p class="limit">{words.points(standing.limit)}</p>
    if @weeks_to_go > 0 {
      <p class="muted">
        "This is the team's starting limit. After {@weeks_to_go.with_noun("more week", "more weeks")} with promises, it becomes the middle value of what you delivered in your last three, plus one."
      </p>
    } else {
      <Workings
        delivered={standing.recent.reversed().map(it => it.counts_as())}
        middle={standing.full_limit - 1}
      />
      <p class="muted">
        "That's what you delivered in your last three weeks. The middle value is {standing.full_limit - 1}, and you get one more."
      </p>
    }
    if @weeks_to_go <= 1 and standing.tally.made > 0 {
      <Forecast standing={standing} stage={stage}/>
    }
  </section>
}

view Workings(delivered: List<Int>, middle: Int) {
  live most = delivered.max() else 0

  <ol class="workings" aria-label="Points delivered in your last three weeks, oldest first">
    for i, points in delivered key i {
      <li class.middle={delivered.find(middle) == i}>
        <span style.height="{percent(points, @most)}%"><b>{points}</b></span>
      </li>
    }
  </ol>
}

view Forecast(standing: Standing, stage: Stage) {
  live at_best = next_limit(standing, standing.tally.promised)
  live so_far = next_limit(standing, standing.tally.delivered)

  <p class="forecast">
    if standing.tally.kept == standing.tally.made {
      "You've kept every promise. Your next limit will be {@at_best}."
    } else {
      "Keep every promise, and your next limit will be {@at_best}."
      if stage is :locked and @so_far < @at_best {
        " If the week closed now, it would be {@so_far}."
      }
    }
  </p>
}

fn next_limit(standing: Standing, delivered_this_week: Int) -> Int {
  limit_after(
    [delivered_this_week] + standing.recent.map(it => it.counts_as()),
    standing.full_limit,
  )
}

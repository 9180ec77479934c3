// Shows someone how their limit was worked out, and where it's heading.
import locale
import ../../share/limit { Delivery, limit_after, weeks_that_count, working_days }
import ../../share/promise { Stage }
import ../../src/board { Standing }
import ./promise_parts { days_worked, is_over, percent }
import ./words

pub view LimitCard(standing: Standing, stage: Stage) {
  live weeks_to_go = weeks_that_count - standing.recent.size
  live days = days_worked(standing)

  <section class="card limit-card">
    <h2>"Your limit"</h2>
    <p class="limit">{words.points(standing.limit)}</p>
    if @weeks_to_go > 0 {
      <p class="muted">
        "Your full limit is the team's starting limit, {standing.full_limit}. After {@weeks_to_go.with_noun("more week", "more weeks")} with promises, it becomes the middle value of what your last three count as, plus one."
      </p>
    } else {
      <FullLimit weeks={standing.recent.reversed()} full_limit={standing.full_limit}/>
    }
    <p class="muted days-step">
      if @days == working_days {
        "You work all five days this week, so you get your full limit."
      } else {
        "You work {@days} of 5 days this week, so your limit is "
        <span>"{standing.full_limit} × {@days} ÷ 5"</span>
        ", rounded up."
      }
    </p>
    if standing.excused_by is not none {
      <p class="forecast">"This week is excused, so later limits will skip it."</p>
    } else if @weeks_to_go <= 1 and standing.tally.made > 0 and not is_over(standing) {
      // Promises that are over the limit have to change, and may have no days to be counted by.
      <Forecast standing={standing} stage={stage}/>
    }
  </section>
}

view FullLimit(weeks: List<Delivery>, full_limit: Int) {
  live short_weeks = weeks.filter(it => it.days_worked < working_days).map(it => {
    "{words.points(it.points)} in {it.days_worked.with_noun("day", "days")} as {it.counts_as()}"
  })

  <Workings counted={weeks.map(it => it.counts_as())} middle={full_limit - 1}/>
  <p class="muted">
    "That's what your last three weeks count as. The middle value is {full_limit - 1}, and you get one more, so your full limit is {full_limit}."
  </p>
  if not @short_weeks.is_empty() {
    <p class="muted short-weeks">
      "A short week is counted as if it had five days, rounded down: {locale.list(@short_weeks)}."
    </p>
  }
}

view Workings(counted: List<Int>, middle: Int) {
  live most = counted.max() else 0

  <ol class="workings" aria-label="What your last three weeks count as, oldest first">
    for i, points in counted key i {
      <li class.middle={counted.find(middle) == i}>
        <span style.height="{percent(points, @most)}%"><b>{points}</b></span>
      </li>
    }
  </ol>
}

view Forecast(standing: Standing, stage: Stage) {
  live at_best = next_full_limit(standing, standing.tally.promised)
  live so_far = next_full_limit(standing, standing.tally.delivered)

  <p class="forecast">
    if standing.tally.kept == standing.tally.made {
      "You've kept every promise. Your next full limit will be {@at_best}."
    } else {
      "Keep every promise, and your next full limit will be {@at_best}."
      if stage is :locked and @so_far < @at_best {
        " If the week closed now, it would be {@so_far}."
      }
    }
  </p>
}

fn next_full_limit(standing: Standing, points_this_week: Int) -> Int {
  this_week = Delivery { points: points_this_week, days_worked: days_worked(standing) }
  limit_after(([this_week] + standing.recent).map(it => it.counts_as()), standing.full_limit)
}

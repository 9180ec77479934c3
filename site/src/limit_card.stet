// Shows someone how their limit was worked out.
import ../../src/board { Standing }
import ./words

pub view LimitCard(standing: Standing) {
  <section class="card stack limit-card">
    <h2>"Your limit"</h2>
    <p class="limit">{words.points(standing.limit)}</p>
    if standing.recent.size < 3 {
      weeks_to_go = (3 - standing.recent.size).with_noun("more week", "more weeks")
      <p class="muted">
        "This is the team's starting limit. After {weeks_to_go} with promises, your own record sets it."
      </p>
    } else {
      <Workings delivered={standing.recent.reversed()} middle={standing.limit - 1}/>
      <p class="muted">
        "The middle value of the points that you delivered in your last three weeks is {standing.limit - 1}, and you get one more."
      </p>
    }
  </section>
}

view Workings(delivered: List<Int>, middle: Int) {
  <ol class="workings" aria-label="Points delivered in your last three weeks, oldest first">
    for i, points in delivered key i {
      <li class.middle={delivered.find(middle) == i}>{points}</li>
    }
  </ol>
}

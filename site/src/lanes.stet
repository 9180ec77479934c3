// A card for each person, with their promises for a week.
import avatar { Avatar }
import ../../src/board { Board, Card, Standing }
import ../../src/promise { Stage }
import ./planning_forms { PutBackButton }
import ./promise_parts { Meter, OutcomeMark, PointsChip, cards_of, delivered, outcome, summary }
import ./words

pub view TeamLanes(title: Str, shown: Board, standings: List<Standing>) {
  <section class="stack">
    <header class="row">
      <h2>{title}</h2>
      <p class="end muted team-total">
        "Whole team: "
        if shown.week.stage is :planning {
          "{words.points(shown.tally.promised)} promised"
        } else {
          {delivered(shown.tally)}
        }
      </p>
    </header>
    if standings.is_empty() {
      <p class="empty">
        "Nobody else has joined yet."
        if shown.viewer_is_lead { <a href="/people">"Invite your team"</a> }
      </p>
    }
    <div class="lanes">
      for standing in standings { <Lane shown={shown} standing={standing}/> }
    </div>
  </section>
}

view Lane(shown: Board, standing: Standing) {
  live cards = cards_of(shown.week, standing)

  <article class="card stack lane">
    <header>
      <Avatar name={standing.name}/>
      <div>
        <h3>{standing.name}</h3>
        <small class="muted summary">{summary(standing, shown.week.stage)}</small>
      </div>
      <span class="badge lane-limit">"Limit {standing.limit}"</span>
    </header>
    <Meter week={shown.week} standing={standing}/>
    if @cards.is_empty() { <p class="muted">"No promises."</p> }
    <ul class="promises">
      for card in @cards {
        <LaneRow card={card} stage={shown.week.stage} is_lead={shown.viewer_is_lead}/>
      }
    </ul>
  </article>
}

view LaneRow(card: Card, stage: Stage, is_lead: Bool) {
  live ending = outcome(card.progress, stage)

  <li class={@ending.name}>
    if stage is not :planning { <OutcomeMark ending={@ending}/> }
    <div class="what"><span class="title">{card.title}</span></div>
    <PointsChip points={card.points}/>
    if is_lead and stage is :planning { <PutBackButton card={card}/> }
  </li>
}

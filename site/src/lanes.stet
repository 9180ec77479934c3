// A card for each person, with their promises for a week.
import avatar { Avatar }
import ../../src/board { Board, Card, Standing }
import ./lead_buttons { ExcuseButton }
import ./planning_forms { PutBackButton }
import ./promise_parts {
  Circumstances, Meter, MissedBefore, OutcomeMark, PointsChip, cards_of, days_worked, delivered,
  note_on, outcome, summary,
}
import ./reasons { ExplainButton, GivenReason }
import ./words

pub view TeamLanes(title: Str, shown: Board, standings: List<Standing>) {
  <section class="stack">
    <header class="row">
      <h2>{title}</h2>
      <p class="end muted team-total">
        "Whole team: "
        if shown.week.stage is :planning {
          "{words.points(shown.tally.promised)} promised"
        } else {
          {delivered(shown.tally)}
        }
      </p>
    </header>
    if standings.is_empty() {
      <p class="empty">
        "Nobody else has joined yet. "
        if shown.viewer_is_lead { <a href="/people">"Invite your team"</a> }
      </p>
    }
    <div class="lanes">
      for standing in standings { <Lane shown={shown} standing={standing}/> }
    </div>
  </section>
}

view Lane(shown: Board, standing: Standing) {
  live cards = cards_of(shown.week, standing)

  <article class="card stack lane">
    <header>
      <Avatar name={standing.name}/>
      <div>
        <h3>{standing.name}</h3>
        <small class="muted summary">{summary(standing, shown.week.stage)}</small>
      </div>
      <span class="badge lane-limit">"Limit {standing.limit}"</span>
    </header>
    <Meter week={shown.week} standing={standing}/>
    <Circumstances standing={standing}/>
    if standing.reasons_owed > 0 and shown.week.stage is not :closed {
      <p class="owing">
        "Has {standing.reasons_owed.with_noun("miss", "misses")} to explain before promising more."
      </p>
    } else if @cards.is_empty() and shown.week.stage is :planning and days_worked(standing) > 0 {
      <p class="muted">"No promises."</p>
    }
    <ul class="promises">
      for card in @cards {
        <LaneRow shown={shown} card={card}/>
      }
    </ul>
    if shown.excusable.has(standing.person_id) {
      <ExcuseButton week={shown.week.number} standing={standing}/>
    }
  </article>
}

view LaneRow(shown: Board, card: Card) {
  live is_planning = shown.week.stage is :planning
  live ending = outcome(card.progress, shown.week.stage)
  live note = note_on(shown, card)

  <li class={@ending.name}>
    if not @is_planning { <OutcomeMark ending={@ending}/> }
    <div class="what">
      <span class="title">{card.title}</span>
      <GivenReason card={card} note={@note}/>
      if @ending is :missed and card.progress is :unfinished {
        <small class="reason">"No reason yet"</small>
      }
      if @ending is not :kept { <MissedBefore times={card.times_missed}/> }
      if @ending is :missed and card.owner_id == shown.viewer_id {
        <ExplainButton card={card} note={@note} class="link small"/>
      }
    </div>
    <PointsChip points={card.points}/>
    if @is_planning and shown.viewer_is_lead { <PutBackButton card={card} is_own={false}/> }
  </li>
}

// The pieces that a list of promises is drawn with.
import icons { Icon }
import locale
import ../../share/limit { working_days }
import ../../share/promise { Note, Progress, Stage, Tally }
import ../../src/board { Board, Card, Standing, Week }
import ./words

// How a promise looks, which depends on its week's stage too.
pub table Outcome | label: Str {
  open            | "Not finished yet"
  kept            | "Kept"
  slipping        | "Won't be finished"
  missed          | "Missed"
}

pub table outcome(progress: Progress, stage: Stage) -> Outcome {
  :finished     | _       => :kept
  _             | :closed => :missed
  :explained(_) | _       => :slipping
  :unfinished   | _       => :open
}

pub view OutcomeMark(ending: Outcome) {
  live icon = match ending {
    :open => icons.circle_dashed
    :kept => icons.circle_check
    :slipping => icons.circle_alert
    :missed => icons.circle_x
  }

  <span class="mark" role="img" tabindex="0" aria-label={ending.label} data-tip={ending.label}>
    <Icon name={@icon}/>
  </span>
}

pub fn own_standing(shown: Board) -> Standing? {
  shown.standings.first_where(it => it.person_id == shown.viewer_id)
}

pub fn note_on(shown: Board, card: Card) -> Note { shown.notes.get(card.task_id) else "" }

pub fn cards_of(week: Week, standing: Standing) -> List<Card> {
  week.cards.filter(card => card.owner_id == standing.person_id)
}

pub fn points_left(standing: Standing) -> Int { standing.limit - standing.tally.promised }

pub fn is_over(standing: Standing) -> Bool { points_left(standing) < 0 }

pub fn days_worked(standing: Standing) -> Int { working_days - standing.days_away.size }

pub fn summary(standing: Standing, stage: Stage) -> Text {
  if standing.tally.made == 0 and days_worked(standing) == 0 { return "Away this week" }
  if standing.tally.made == 0 and stage is not :planning { return "No promises this week" }
  if stage is not :planning { return delivered(standing.tally) }
  "{standing.tally.promised} of {words.points(standing.limit)} promised"
}

pub fn delivered(tally: Tally) -> Text {
  "{tally.delivered} of {words.points(tally.promised)} delivered"
}

// What a person's card says about their week, besides its promises.
pub view Circumstances(standing: Standing) {
  if not standing.days_away.is_empty() {
    <p class="circumstance days-away">
      <Icon name={icons.calendar_off}/>
      "Away {standing.days_away.map(day => locale.weekday_name(day.weekday(), short: true)).join(", ")}"
    </p>
  }
  if standing.excused_by is some(lead) {
    <p class="circumstance excused-by"><Icon name={icons.heart_handshake}/>"Excused by {lead}"</p>
  }
  if is_over(standing) {
    <p class="alert warning over">
      "{words.points(-points_left(standing))} over the limit. The week can't be locked until promises are shrunk or put back."
    </p>
  }
}

// A bar as long as someone's limit, or their promises if they're over it, with a piece for each.
pub view Meter(week: Week, standing: Standing) {
  live cards = cards_of(week, standing)
  live is_planning = week.stage is :planning

  <div class="meter" class.results={not @is_planning} aria-hidden="true">
    for card in @cards {
      <span
        class={outcome(card.progress, week.stage).name}
        style.width="{percent(card.points, max(standing.limit, standing.tally.promised))}%"
        data-tip={card.title}
      ></span>
    }
  </div>
  if not @is_planning and not @cards.is_empty() {
    <MeterKey
      endings={@cards.map(card => outcome(card.progress, week.stage))}
      has_room={points_left(standing) > 0}
    />
  }
}

// It always has "Delivered", so that a bar with none of that isn't taken for progress.
view MeterKey(endings: List<Outcome>, has_room: Bool) {
  <p class="meter-key results" aria-hidden="true">
    <span><i class="kept"></i>"Delivered"</span>
    for ending in Outcome.all.filter(it => it is not :kept and endings.has(it)) key ending {
      <span><i class={ending.name}></i>{ending.label}</span>
    }
    if has_room { <span><i></i>"Not promised"</span> }
  </p>
}

pub fn percent(part: Int, whole: Int) -> F64 {
  if whole == 0 { 0.0 } else { (F64(part) * 1000.0 / F64(whole)).round() / 10.0 }
}

pub view PointsChip(points: Int) {
  <span class="points">{points.with_noun("pt", "pts")}</span>
}

pub view MissedBefore(times: Int) {
  if times > 0 {
    <span class="badge warning">
      if times == 1 { "Missed once before" } else { "Missed {times} times before" }
    </span>
  }
}

pub view ShareKept(percent_kept: Int) {
  <span class="share">
    <span class="meter" aria-hidden="true">
      <span class="kept" style.width="{percent_kept}%"></span>
    </span>
    <span>"{percent_kept}%"</span>
  </span>
}

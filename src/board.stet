// A week as the whole team sees it: every promise, and where each person stands.
import calls
import codec
import json
import json { Json }
import sha256
import time { Date }
import server/backend { Now, User }
import ../share/limit { Delivery, limit_for_days, working_days }
import ../share/promise { Note, Points, Progress, Promise, Stage, Tally, Title }
import ./access
import ./mondays { monday_of }
import ./names
import ./plain
import ./record
import ./state { database, PromiseKey, State }

// A promise as it's shown. `times_missed` counts the earlier weeks in which its task was promised.
pub data Card {
  week: Int,
  key task_id: Text,
  owner_id: Text,
  title: Title,
  points: Points,
  progress: Progress,
  times_missed: Int,
}

pub Card is Json

pub data Week { number: Int, monday: Date, stage: Stage, cards: List<Card> }

// What a lead's call sends back in place of a whole Week, which could be too large for a request.
pub data WeekStamp { number: Int, monday: Date, stage: Stage, cards_hash: Text }

pub fn Week.stamp(self) -> WeekStamp {
  cards_hash = codec.hex(sha256.sha256(json.encode(@cards)))
  WeekStamp { number: @number, monday: @monday, stage: @stage, cards_hash }
}

// `recent` has the weeks that `full_limit` comes from, the latest first. `excused_by` is a lead's
// name.
pub data Standing {
  key person_id: Text,
  name: Text,
  tally: Tally,
  limit: Int,
  full_limit: Int,
  days_away: List<Date>,
  recent: List<Delivery>,
  reasons_owed: Int,
  excused_by: Text?,
}

pub data Board {
  week: Week,
  stamp: WeekStamp,
  tally: Tally,
  standings: List<Standing>,
  notes: Map<Text, Note>,  // Those that the viewer may read, by task id.
  is_set_up: Bool,
  lock_refusal: Text?,
  close_refusal: Text?,
  excusable: List<Text>,  // The ids of those whose week the viewer may excuse.
  viewer_id: Text,
  viewer_is_lead: Bool,
}

export query current(request: backend.Request, user: User, now: Now) -> Board {
  active = database.members().list().items.filter(it => not it.disabled and not it.invited)
  active_ids = active.map(member => member.id)
  database.read(request, db => board_of(db, user, db.current_week, now, active_ids))
}

export query closed(user: User, db: State, now: Now, week: Int) -> Board {
  // It has everyone who promised or booked something in that week, and nobody else.
  claim if succeeds {
    every id: Text {
      has_place(result, id)
        == (db.names.row(id) is not none
          and (plain.promises_of(db, id, week).size > 0 or plain.has_booked_in(db, id, week)))
    }
  }

  if not (1 <= week < db.current_week) { fail calls.not_found("There's no such closed week.") }
  board_of(db, user, week, now, record.bookers(db, week))
}

// It has everyone with a promise in that week, and also those in `always_shown`.
pub fn board_of(db: State, user: User, week: Int, now: Moment, always_shown: [Text]) -> Board {
  claim every it in result.standings {
    it.limit == plain.limit(db, it.person_id, result.week.number, result.week.monday)
  }

  claim every it in result.standings { are_days_away(it, db, result.week.monday) }

  // No promise is hidden or misquoted, even if its owner has left.
  claim result.week.number == week and are_cards_of(result.week.cards, db, week)
  claim every id: Text {
    has_place(result, id)
      == (db.names.row(id) is not none
        and (plain.promises_of(db, id, week).size > 0 or always_shown.has(id)))
  }

  shown = week_of(db, week, now)
  monday = shown.monday
  Board {
    stamp: shown.stamp(),
    week: shown,
    tally: Tally.of(db.promises_in(week)),
    standings: standings(db, week, monday)
      .filter(it => it.tally.made > 0 or always_shown.has(it.person_id)),
    notes: readable_notes(db, user, week),
    is_set_up: db.settings is not none,
    lock_refusal: access.lock_refusal(db, week, now),
    close_refusal: access.close_refusal(db, week, now),
    excusable: access.excusable(db, user, week),
    viewer_id: user.id,
    viewer_is_lead: access.is_lead(user.role),
  }
}

spec fn has_place(shown: Board, person_id: Str) -> Bool {
  any it in shown.standings { it.person_id == person_id }
}

spec fn are_days_away(standing: Standing, db: State, monday: Date) -> Bool {
  every day: Date {
    standing.days_away.has(day)
      == (0 <= day.day_number() - monday.day_number() < 5
        and plain.is_away(db, standing.person_id, day))
  }
}

spec fn are_cards_of(cards: [Card], db: State, week: Int) -> Bool {
  are_true = every it in cards {
    db.promises.row((week, it.task_id)) == Promise {
      owner_id: it.owner_id,
      title: it.title,
      points: it.points,
      progress: it.progress,
    }
  }

  are_true and every id: Text {
    if db.promises.row((week, id)) is not none {
      any it in cards { it.task_id == id }
    }
  }
}

pub fn week_of(db: State, number: Int, now: Moment) -> Week {
  Week {
    number,
    monday: monday_of(db, number, now),
    stage: db.stage_of(number),
    cards: cards_in(db, number),
  }
}

fn cards_in(db: State, week: Int) -> List<Card> {
  claim are_cards_of(result, db, week)

  db.promises.all().under(week).to_list().map(((key, promise)) => card_of(db, key, promise))
}

pub fn card_of(db: State, key: PromiseKey, promise: Promise) -> Card {
  (week, task_id) = key
  Promise { owner_id, title, points, progress } = promise
  times_missed = record.times_missed(db, task_id, week)
  Card { week, task_id, owner_id, title, points, progress, times_missed }
}

fn standings(db: State, week: Int, monday: Date) -> List<Standing> {
  // The limit that's shown is the one that's enforced.
  claim every it in result {
    it.limit == plain.limit(db, it.person_id, week, monday)
      and it.full_limit == plain.full_limit(db, it.person_id, week)
      and it.tally.made == plain.promises_of(db, it.person_id, week).size
      and it.tally.promised == plain.promised(db, it.person_id, week)
      and it.tally.delivered == plain.delivered(db, it.person_id, week)
  }

  // The weeks that are shown as its workings are the ones that it comes from.
  claim every it in result {
    all = plain.deliveries(db, it.person_id, 1, week)
    it.recent.map(past => (past.points, past.days_worked)) == all[..min(all.size, 3)]
  }

  claim every it in result { are_days_away(it, db, monday) }
  claim every it in result {
    it.excused_by == db.excuses.row((week, it.person_id)).map(id => names.name_of(db, id))
  }

  claim every id: Text {
    if db.names.row(id) is not none {
      any it in result { it.person_id == id }
    }
  }

  db.names.all().to_list().map(((id, name)) => {
    (full_limit, days_away) = (record.full_limit_of(db, id, week), record.days_away(db, id, monday))
    Standing {
      person_id: id,
      name,
      tally: record.tally(db, id, week),
      limit: limit_for_days(full_limit, working_days - days_away.size),
      full_limit,
      days_away,
      recent: record.recent_deliveries(db, id, week),
      reasons_owed: record.unexplained_misses(db, id).size,
      excused_by: db.excuses.get((week, id)).map(lead_id => names.name_of(db, lead_id)),
    }
  })
}

fn readable_notes(db: State, user: User, week: Int) -> Map<Text, Note> {
  keys = db.promises.all().under(week).keys()
  by_task(keys.map(key => (key.1, access.note(db, user, key))))
}

// This isn't given the State, which is how privacy.stet's proof knows that it adds nothing.
fn by_task(found: [(Text, Note?)]) -> Map<Text, Note> {
  var notes = Map<Text, Note>()
  for (task_id, readable) in found {
    if readable is some(note) { notes[task_id] = note }
  }

  notes
}

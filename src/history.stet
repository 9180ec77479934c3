// The weeks that have been closed.
import fields
import time { Date }
import server/backend { User }
import ../share/promise { Tally }
import ./plain
import ./state { State }

pub data ClosedWeek { key number: Int, monday: Date, tally: Tally, percent_kept: Int }

pub ClosedWeek is fields.Fields

export query closed_weeks(_: User, db: State) -> List<ClosedWeek> {
  claim succeeds and every week in result {
    week.number < db.current_week
      and plain.is_tally_of(week.tally, plain.promises_in(db, week.number))
  }

  claim succeeds and every number: Int {
    if number < db.current_week and db.locked_weeks.row(number) is not none {
      any week in result { week.number == number }
    }
  }

  closed = db.locked_weeks.all().before(db.current_week).reversed().to_list()
  closed.map(((number, locked)) => {
    tally = Tally.of(db.promises_in(number))
    ClosedWeek { number, monday: locked.monday, tally, percent_kept: tally.percent_kept() }
  })
}

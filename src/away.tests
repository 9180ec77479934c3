// Which bookings and holidays the server accepts. away_screen.tests has the screen, and
// limits.tests what they do to a limit.
import calls
import server/scenarios { kill, start }
import ./main { play }
import ./scenes {
  book, booking, cancel, close_on_friday, date, holiday, id_of, joined, limit_of, lock_week,
  locking, make_promise, march, race, ready_lead, standing_of,
}

with scenarios

test "unmarking a holiday leaves a booking of that date, and cancelling one leaves the holiday" {
  play(() => {
    (lead, ann) = (ready_lead(), joined("ann"))
    lead.send(Server.away.set_holiday(march(4), march(5), true))
    book(ann, march(4), march(5))
    cancel(ann, march(5), march(5))
    lead.send(Server.away.set_holiday(march(4), march(4), false))
    expect standing_of(ann).days_away == [march(4), march(5)]
    expect standing_of(lead).days_away == [march(5)]
  })
}

test "people book only their own days, up to 52 weeks ahead, in weeks that aren't locked" {
  play(() => {
    (lead, ann, bo) = (ready_lead(), joined("ann"), joined("bo"))
    book(bo, march(1), march(5))
    expect limit_of(bo) == 0
    expect make_promise(bo, "Survey", 1) fails e and e.message.ends_with("this week is 0.")
    expect bo.send(booking(ann, march(8), march(8))) fails e and e.kind is :forbidden
    expect bo.send(holiday(march(8))) fails e and e.kind is :forbidden
    book(bo, date("2028-03-03"), date("2028-03-03"))
    for day in [date("2028-03-06"), date("2027-02-26")] {
      expect book(bo, day, day) fails e and e.message == out_of_reach
    }

    make_promise(ann, "Report", 5)
    lock_week(lead)
    kill()
    start([])
    expect cancel(bo, march(2), march(2)) fails e and e.message == locked
    expect lead.send(holiday(march(3))) fails e and e.message == locked
    expect book(ann, march(5), march(9)) fails e and e.message == locked
    expect limit_of(ann) == 8 and limit_of(bo) == 0

    // A week that's closed on its Friday is still this calendar week.
    close_on_friday(lead)
    expect book(ann, march(5), march(5)) fails e and e.message == locked
    expect standing_of(ann).days_away.is_empty()
    lead.send(booking(ann, march(8), march(9)))
    expect standing_of(ann).days_away == [march(8), march(9)]
    expect bo.send(Server.away.set_booked(id_of(ann), march(8), march(9), false)) fails e
      and e.kind is :forbidden
  })
}

pub const out_of_reach = "Choose dates in this week or the 52 after it."
const locked = "The week of 2027-03-01 has been locked, so its days away can't be changed."

test "a range needs a weekday, and its weekends are ignored" {
  play(() => {
    (lead, ann) = (ready_lead(), joined("ann"))
    expect book(ann, march(9), march(8)) fails e
      and e.message == "The last day is before the first."
    expect book(ann, march(6), march(7)) fails e and e.message == "Only Monday to Friday count."
    for first in [date("0000-01-01"), march(1), date("9999-12-31")] {
      expect book(ann, first, date("9999-12-31")) fails e and e.message == out_of_reach
    }

    expect lead.send(Server.away.set_booked("nobody", march(8), march(8), true)) fails e
      and e.kind is :not_found
    make_promise(lead, "Report", 1)
    lock_week(lead)
    book(ann, march(6), date("2028-03-05"))
    expect limit_of(ann) == 8
    close_on_friday(lead)
    expect limit_of(ann) == 0
  })
}

test "when a booking and the lock race, the limit is for good what the reply said" {
  play(() => {
    (lead, ann) = (ready_lead(), joined("ann"))
    make_promise(ann, "Report", 3)
    statuses = race((ann, booking(ann, march(5), march(5))), (lead, locking(lead)))
    expect statuses == [200, 200] or statuses == [400, 200]
    expect cancel(ann, march(5), march(5)) fails e and e.message == locked
    expect limit_of(ann) == if statuses[0] == 200 { 7 } else { 8 }
  })
}

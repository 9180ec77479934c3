import calls { Edit, Seen }
import test_tabs { css }
import server/access_test { Customer }
import server/scenarios { TestClient, anonymous, wait }
import server/two_worlds
import ./backlog
import ./board
import ./main { play }
import ./people
import ./planning { Terms }
import ./scenes {
  board_for, card_called, close_on_friday, close_week, disabling, excusing, explaining, finish,
  id_of, inviting, joined, lock_week, make_promise, ready_lead, set_starting_limit, signed_in,
  wait_for_monday,
}

// This fails if a user can see or change what's another's, or use what's only for leads. It finds
// each export by itself, and those that the whole team shares are listed below.
test "each route keeps users apart" with scenarios {
  set_time_limit(5m)
  access_test.run(play, set_up_users, [
    :shared(shared_routes),
    :untested("/_calls/weeks/lock /_calls/excuses/*"),
  ])
}

// A lock only works once, so it can't be tried if the set-up goes on past it, as the one above has
// to. This set-up stops short of it. Each test lists as `:untested` only what another covers.
test "only a lead's lock is accepted" with scenarios {
  set_time_limit(5m)
  tested_elsewhere = "/_calls/planning/* /_calls/outcomes/* /_calls/excuses/*"
  access_test.run(play, set_up_a_week_to_lock, [
    :shared(shared_routes),
    :untested(tested_elsewhere),
  ])
}

// The next lock ends the time for an excuse, so this set-up ends with one.
test "only a lead's excuse is accepted" with scenarios {
  set_time_limit(5m)
  tested_above = "/_calls/planning/* /_calls/outcomes/* /_calls/weeks/*"
  access_test.run(play, set_up_an_excuse, [:shared(shared_routes), :untested(tested_above)])
}

const shared_routes = """
  /_calls/account/join /_calls/reset/* /_calls/backlog/* /_calls/board/* /_calls/history/*
  /_calls/insights/* /_calls/away/list
  """

// The tests above let a `:shared` route send anything. This one plays a scene twice, changing only
// a secret, and fails if any route then sends an outsider something different.
test "only a lead can tell what a member's email address is" with scenarios {
  set_time_limit(5m)
  two_worlds.run(play, worlds => {
    (admin, bo) = (ready_lead(), joined("bo"))
    _ = worlds.secretly_either(
      owner: admin,
      outsiders: [bo, anonymous()],
      () => admin.post_call(inviting("ann", called: "Ann")),
      () => admin.post_call(inviting("amy", called: "Ann")),
    )
    ann = admin.send(Server.people.list()).first_where(it => it.name == "Ann") else never
    expect bo.send(Server.people.withdraw(ann.id)) fails e and e.kind is :forbidden
    play_a_week(admin, bo, "bo")
    expect lock_week(bo) fails e and e.kind is :forbidden
    expect close_week(bo) fails e and e.kind is :forbidden
    expect bo.send(excusing(bo, 1)) fails e and e.kind is :forbidden
    expect bo.send(Server.people.invitations_lost(id_of(bo), :lead)) fails e
      and e.kind is :forbidden
  })
}

test "a teammate can't tell what a private note says, or that there is one" with scenarios {
  set_time_limit(5m)
  two_worlds.run(play, worlds => {
    (lead, ann, bo) = (ready_lead(), joined("ann"), joined("bo"))
    make_promise(ann, "Report", 5)
    lock_week(lead)
    card = card_called(ann, "Report")
    _ = worlds.secretly_either(
      owner: ann,
      outsiders: [bo, anonymous()],
      () => ann.post_call(explaining(card, :away, note: "In hospital")),
      () => ann.post_call(explaining(card, :away)),
    )
    expect bo.send(explaining(card, :other)) fails _
    expect finish(bo, "Report") fails _
    expect lock_week(bo) fails _
    expect close_week(bo) fails _
    expect bo.send(Server.planning.put_back(Seen.of(card))) fails _
    close_on_friday(lead)
    for person in [ann, bo] { _ = person.send(Server.board.closed(1)) }

    // Bo then takes the very task that has the note through a week of his own.
    wait_for_monday()
    play_a_week_with(lead, bo, "bo", waiting_title: "Report")
  })
}

test "a lead who is disabled is sent nothing more, even on a page that they left open"
    with scenarios, test_tabs {
  play(() => {
    (lead, ann, leaver) = (ready_lead(), joined("ann"), joined("lee", :lead))
    make_promise(ann, "Report", 5)
    make_promise(leaver, "Handover", 1)
    lock_week(lead)
    (staying, leaving) = (lead.open_tab("/"), leaver.open_tab("/"))
    lead.send(disabling(id_of(leaver)))
    _ = ann.send(explaining(card_called(ann, "Report"), :away, note: "In hospital"))
    wait(90s)
    expect staying.texts(css(".note")) == ["In hospital"]
    expect not leaving.screen().contains("In hospital")
    expect leaver.send(explaining(card_called(ann, "Handover"), :away)) fails e
      and e.kind is :signed_out
  })
}

// List what a lower role may use after `except`, so that a route that's added later is refused too.
const only_for_admins = """
  /_calls/people/* except /_calls/people/list /_calls/people/invite /_calls/people/withdraw
  /_calls/people/leftovers /_calls/people/set_disabled
  """

const only_for_members = """
  /_calls/* except /_calls/account/join /_calls/account/sign_in /_calls/reset/* /_calls/session
  /_calls/sign_out
  """

// This is called for each of two users, on one server. If the test can't make an export work, it
// prints a line to add here, and a release waits for that.
fn set_up_users(name: Str) -> Customer {
  customer = sign_everyone_up(name)
  play_a_week(customer.staff[0], customer.people[0], name)
  customer
}

fn set_up_a_week_to_lock(name: Str) -> Customer {
  customer = sign_everyone_up(name)
  make_promise(customer.people[0], "{name} report", 1)
  customer
}

fn set_up_an_excuse(name: Str) -> Customer {
  customer = set_up_users(name)
  (lead, user) = (customer.staff[0], customer.people[0])
  lead.send(excusing(user, board_for(user).week.number - 1))
  customer
}

fn sign_everyone_up(name: Str) -> Customer {
  (user, signed_out, admin) = (joined(name), joined("old-{name}"), signed_in("admin"))
  set_starting_limit(admin, 100)
  expect signed_out.post("/_calls/sign_out", "").status() == 204
  (clerk, leaver) = (joined("clerk-{name}", :lead), joined("left-{name}", :lead))
  admin.send(disabling(id_of(leaver)))
  Customer {
    people: [user],
    staff: [admin, copy clerk],  // They may see every user's data.
    staff_only: [
      "/_calls/people/*", "/_calls/team_settings/*", "/_calls/weeks/*", "/_calls/away/set_holiday",
      "/_calls/excuses/*",
    ],
    refused: [
      (signed_out, "/_calls/account/my_name"),
      (leaver, only_for_members),
      (clerk, only_for_admins),
    ],
  }
}

// Sends each call that only works at one stage of a week, and leaves the user owing a reason.
fn play_a_week(lead: TestClient, user: TestClient, name: Str) {
  user.send(Server.backlog.add("{name} report"))
  play_a_week_with(lead, user, name, waiting_title: "{name} report")
}

fn play_a_week_with(lead: TestClient, user: TestClient, name: Str, waiting_title: Str) {
  waiting = user.send(Server.backlog.list()).first_where(it => it.title == waiting_title) else never
  user.send(Server.planning.promise_waiting(board_for(user).week.number, Seen.of(waiting), 1))
  for kind in ["slides", "survey", "budget"] { make_promise(user, "{name} {kind}", 1) }
  card = card_called(user, waiting.title)
  growing = Edit.of(Terms { title: card.title, points: 1 }, Terms { title: card.title, points: 2 })
  _ = user.send(Server.planning.revise(card.week, card.task_id, growing))
  user.send(Server.planning.put_back(Seen.of(card_called(user, "{name} budget"))))
  lock_week(lead)
  finish(user, "{name} slides")
  _ = user.send(explaining(card, :away, note: "{name} was ill"))
  close_on_friday(lead)
  wait_for_monday()
}

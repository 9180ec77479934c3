// The steps that many scenes share. `Server.FILE.NAME(…)` makes the call that the page would, and
// so does each helper here that's named like `locking`. A client's `send` sends it and returns the
// result, or fails as it would on the page. `post_call` returns the whole reply.
import calls { Edit, ExportCall, Seen }
import tasks
import test_tabs { BrowserTab }
import time { Date }
import server/scenarios {
  Checkpoint, Reply, TestClient, anonymous, as_user, becomes_true, checkpoint, last_as_reply, wait,
}
import ../share/promise { Note, Points, Progress, Reason }
import ./account
import ./away
import ./board { Board, Card, Standing }
import ./excuses
import ./outcomes { Explanation }
import ./people
import ./planning { Terms }
import ./reset
import ./roles { Role }
import ./team_settings { Choices }
import ./weeks

// ## People

// The settings in `play` add an admin, who is `signed_in("admin")`.
pub fn signed_in(name: Str) -> TestClient {
  signing_in = Server.account.sign_in("{name}@example.com", "a-password")
  as_user(name).with_login(anonymous().post_call(signing_in))
}

pub fn sign_in_by_form(tab: BrowserTab, name: Str, password: Str) {
  tab.type("Email", "{name}@example.com")
  tab.type("Password", password)
  tab.click("Sign in")
}

// Returns someone whom the admin has invited, and who has accepted and signed in.
pub fn joined(name: Str, role: Role = :teammate) -> TestClient {
  anonymous().send(accepting(invite(signed_in("admin"), name, role: role)))
  signed_in(name)
}

// `mailbox` is the start of their address, and also their name unless they're `called` another.
pub fn inviting(mailbox: Str, role: Role = :teammate, called: Str? = none) -> ExportCall<()> {
  Server.people.invite(called else mailbox, "{mailbox}@example.com", role)
}

// Returns the code in the link that's mailed to them.
pub fn invite(sender: TestClient, name: Str, role: Role = :teammate) -> Text {
  since = checkpoint()
  sender.send(inviting(name, role: role))
  mailed_code(name, since)
}

pub fn accepting(code: Str) -> ExportCall<()> { Server.reset.set_password(code, "a-password") }

// Returns the code in the newest mail to them, which starts with a link that ends in it.
pub fn mailed_code(name: Str, since: Checkpoint) -> Text {
  to_them: Text = "MAIL {name.lower_ascii()}@example.com"
  expect becomes_true(20s, () => not since.outgoing_calls(to_them).is_empty())
  line = copy last_as_reply(since.outgoing_calls(to_them)).body.lines()[0]
  Text(line.cut('#').1 else panic("not a link"))
}

// This asks them, so it only works while they're signed in.
pub fn id_of(person: TestClient) -> Text { board_for(person).viewer_id }

// This asks a lead, so it also finds someone who is only invited, or is disabled.
pub fn listed_id(lead: TestClient, mailbox: Str) -> Text {
  everyone = lead.send(Server.people.list())
  copy (everyone.first_where(it => it.email == "{mailbox}@example.com") else panic("not listed")).id
}

// In the order that their accounts were added.
pub fn all_names(lead: TestClient) -> List<Text> {
  lead.send(Server.people.list()).map(it => it.name)
}

pub fn disabling(id: Str) -> ExportCall<()> { Server.people.set_disabled(id, true) }
pub fn enabling(id: Str) -> ExportCall<()> { Server.people.set_disabled(id, false) }
pub fn giving_role(id: Str, role: Role) -> ExportCall<()> { Server.people.set_role(id, role) }

// Picks from someone's menu on the People screen.
pub fn choose_for(tab: BrowserTab, mailbox: Str, item: Str) {
  tab.click("Change {mailbox}@example.com")
  tab.click(item)
}

// ## Settings and boards

// Returns the first lead, who has set the starting limit to 8.
pub fn ready_lead() -> TestClient {
  lead = signed_in("admin")
  set_starting_limit(lead, 8)
  lead
}

pub fn set_starting_limit(lead: TestClient, starting_limit: Points) {
  saved = lead.send(Server.team_settings.current())
  _ = lead.send(Server.team_settings.save(Edit.of(saved, Choices { starting_limit })))
}

pub fn board_for(person: TestClient) -> Board { person.send(Server.board.current()) }

pub fn standing_of(person: TestClient) -> Standing {
  shown = board_for(person)
  shown.standings.first_where(it => it.person_id == shown.viewer_id) else panic("not on the board")
}

pub fn limit_of(person: TestClient) -> Int { standing_of(person).limit }

pub fn card_called(person: TestClient, title: Str) -> Card {
  board_for(person).week.cards.first_where(it => it.title == title) else panic("not promised")
}

// ## Promises

pub fn make_promise(person: TestClient, title: Str, points: Points) {
  person.send(Server.planning.promise_new(board_for(person).week.number, title, points))
}

pub fn resize(person: TestClient, title: Str, points: Points) {
  card = card_called(person, title)
  was = Terms { title: card.title, points: card.points }
  _ = person.send(Server.planning.revise(card.week, card.task_id, Edit.of(was, Terms {
    ..was,
    points,
  })))
}

pub fn finish(person: TestClient, title: Str) {
  card = card_called(person, title)
  person.send(Server.outcomes.set_finished(card.task_id, card.week, true))
}

// The call that gives a promise its first reason.
pub fn explaining(card: Card, reason: Reason?, note: Note = "") -> ExportCall<Explanation> {
  change = Edit.of(Explanation { reason: none, note: "" }, Explanation { reason, note })
  Server.outcomes.explain(card.task_id, card.week, change)
}

// ## Time off

// A scene starts on March 1.
pub fn march(day: time.Day) -> Date { Date { year: 2027, month: 3, day } }
pub fn date(text: Str) -> Date { Date.parse(text) else never }

// The calls that book that person's days, and that mark a holiday.
pub fn booking(person: TestClient, first: Date, last: Date) -> ExportCall<()> {
  Server.away.set_booked(id_of(person), first, last, true)
}

pub fn holiday(day: Date) -> ExportCall<()> { Server.away.set_holiday(day, day, true) }

pub fn book(person: TestClient, first: Date, last: Date) {
  person.send(booking(person, first, last))
}

pub fn cancel(person: TestClient, first: Date, last: Date) {
  person.send(Server.away.set_booked(id_of(person), first, last, false))
}

// The call that excuses that person's week, or takes that back.
pub fn excusing(person: TestClient, week: Int, is_excused: Bool = true) -> ExportCall<()> {
  Server.excuses.set_excused(week, id_of(person), is_excused)
}

// ## Weeks

// The calls that lock and close the week as it is now.
pub fn locking(lead: TestClient) -> ExportCall<()> {
  Server.weeks.lock(Seen.of(board_for(lead).stamp))
}

pub fn closing(lead: TestClient) -> ExportCall<()> {
  Server.weeks.close(Seen.of(board_for(lead).stamp))
}

pub fn lock_week(lead: TestClient) { lead.send(locking(lead)) }
pub fn close_week(lead: TestClient) { lead.send(closing(lead)) }

pub fn close_on_friday(lead: TestClient) {
  wait_for_friday()
  close_week(lead)
}

// Each waits for the next such day in UTC, and keeps the time of day.
pub fn wait_for_monday() { wait_for_weekday(1) }
pub fn wait_for_friday() { wait_for_weekday(5) }

fn wait_for_weekday(weekday: Int) {
  today = time.date(Moment.checked_from_ms(checkpoint().at) else never).weekday()
  wait(24h * (7 - (today - weekday).floor_mod(7)))
}

// Plays a week through to the next Monday. Each row is an owner, a task, its size and how it ends.
pub fn play_week(lead: TestClient, rows: [(TestClient, Text, Points, Progress)]) {
  for (owner, title, points, _) in rows { make_promise(owner, title, points) }
  lock_week(lead)
  for (owner, title, _, progress) in rows {
    match progress {
      :finished => finish(owner, title)
      :explained(reason) => _ = owner.send(explaining(card_called(owner, title), reason))
      :unfinished => {}
    }
  }

  close_on_friday(lead)
  wait_for_monday()
}

pub data Team { lead: TestClient, ann: TestClient, bo: TestClient }

// Ann delivers 5, 0 and 6 points. Bo delivers 4, takes a week off, delivers 1, and owes a reason.
pub fn three_weeks() -> Team {
  (lead, ann, bo) = (ready_lead(), joined("ann"), joined("bo"))
  play_week(lead, [
    (ann, "Report", 5, :finished),
    (ann, "Slides", 3, :explained(:blocked)),
    (bo, "Survey", 4, :finished),
    (bo, "Budget", 1, :explained(:away)),
  ])
  play_week(lead, [
    (ann, "Audit", 6, :explained(:underestimated)),
    (ann, "Memo", 1, :explained(:away)),
  ])
  play_week(lead, [
    (ann, "Launch", 6, :finished),
    (bo, "Review", 1, :finished),
    (bo, "Demo", 2, :unfinished),
  ])
  Team { lead, ann, bo }
}

// ## Races

// Two people send their calls at once, and the scene is played in each order that's tried. Returns
// the status of the first's reply, and then the second's.
pub fn race<A: Owned, B: Owned>(
  first: (TestClient, ExportCall<A>),
  second: (TestClient, ExportCall<B>),
  head_start: Duration = 0s,
) -> List<Int> {
  race_for_replies(first, second, head_start: head_start).map(reply => reply.status())
}

pub fn race_for_replies<A: Owned, B: Owned>(
  first: (TestClient, ExportCall<A>),
  second: (TestClient, ExportCall<B>),
  head_start: Duration = 0s,
) -> List<Reply> {
  simulate(only: [], () => tasks.map_index(2, i => {
    if i == 0 { return first.0.post_call(first.1) }
    if head_start > 0s { wait(head_start) }
    second.0.post_call(second.1)
  }))
}

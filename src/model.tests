// Plays generated weeks on the real server and on a plain list, and compares them after each step.
// This covers what the proofs leave out: the routes, a call that panics, and an invariant's test
// that refuses a good change.
import calls { Edit, Seen }
import server/scenarios { Reply, TestClient, wait }
import ../share/promise { Progress, Reason }
import ./away
import ./backlog
import ./board { Card }
import ./insights
import ./main { play }
import ./outcomes { Explanation }
import ./people { Leftovers }
import ./planning { Terms }
import ./scenes {
  board_for, close_on_friday, closing, excusing, id_of, joined, locking, march, ready_lead,
  signed_in, standing_of, wait_for_monday,
}

type Who = ann | bo
type DaysAfterMonday = Int where 0 <= it <= 6
type Small = Int where 1 <= it <= 6

// Days from this week's Monday, and weeks before this one.
type Offset = Int where -3 <= it <= 12
type WeeksBack = Int where 0 <= it <= 2

// A step that takes a u8 picks one of the promises so far, or of the waiting tasks.
type Step =
  | promise(Who, Small)
  | take_waiting(Who, u8, Small)
  | resize(u8, Small)
  | put_back(u8)
  | tick(u8, is_done: Bool, has_agreed: Bool)
  | explain(u8, Reason)
  | book(Who?, Offset, Small, Bool)  // With nobody, it's a holiday.
  | excuse(Who, WeeksBack, Bool)
  | leave_and_return(Who)

type Steps = List<Step> where it.size <= 8

// So that every run reaches a limit of her own, Ann begins each week with a promise that she keeps.
// If there's an `after_slipping`, nobody locks the week until the next Monday.
data Plan {
  kept: Small,
  before_lock: Steps,
  after_slipping: Steps?,
  after_lock: Steps,
  closing_day: DaysAfterMonday,
}

data Row { week: Int, title: Text, who: Who, points: Int, progress: Progress = :unfinished }

data Model {
  rows: List<Row> = [],
  waiting: List<Text> = [],
  week: Int = 1,
  is_locked: Bool = false,
  tasks: Int = 0,
  monday: Int = 0,  // A date is a count of days from March 1.
  locked_mondays: List<Int> = [],
  days_off: List<(Who?, Int)> = [],
  excused: List<(Who, Int)> = [],
  anns_locked_limits: List<Int> = [],
}

fn Model.days_worked(self, who: Who, monday: Int) -> Int {
  [0, 1, 2, 3, 4].count(
    n => not @days_off.has((some(who), monday + n)) and not @days_off.has((none, monday + n))
  )
}

fn Model.limit(self, who: Who) -> Int {
  theirs =
    @rows.filter(it => it.who == who and it.week < @week and not @excused.has((who, it.week)))
  var delivered = Map<Int, Int>()
  for row in theirs {
    delivered.get_or_insert(row.week, 0) += if row.progress is :finished { row.points } else { 0 }
  }

  counted =
    delivered.map((week, points) => points * 5 / @days_worked(who, @locked_mondays[week - 1]))
  full = if counted.size < 3 { 8 } else { counted[counted.size - 3..].sorted()[1] + 1 }
  (full * @days_worked(who, @monday) + 4) / 5
}

fn Model.promised(self, who: Who) -> Int {
  @rows.filter(it => it.who == who and it.week == @week).sum(it => it.points)
}

fn Model.has_room(self, who: Who, more: Int) -> Bool {
  not @is_locked and (more <= 0 or @promised(who) + more <= @limit(who))
}

fn Model.squeezes_anyone(self, after: Model) -> Bool {
  Who.all.any(who => after.limit(who) < @limit(who) and after.limit(who) < @promised(who))
}

fn Model.may_promise(self, who: Who, points: Int) -> Bool {
  owes = @rows.any(it => it.who == who and it.week < @week and it.progress is :unfinished)
  @has_room(who, points) and not owes
}

// A refusal has to be the call's own 400, and never the 500 of a broken rule or a panic.
fn is_accepted(reply: Reply, should_be: Bool) -> Bool {
  expect reply.status() == if should_be { 200 } else { 400 }
  should_be
}

fn Model.card(self, person: TestClient, row: Row) -> Card {
  shown = if row.week == @week {
    board_for(person)
  } else {
    person.send(Server.board.closed(row.week))
  }

  shown.week.cards.first_where(it => it.title == row.title) else panic("not on the board")
}

fn Model.book(edit self, people: [TestClient], who: Who?, first: Int, last: Int, is_off: Bool) {
  (first_date, last_date) =
    (march(1).plus_days(first) else never, march(1).plus_days(last) else never)
  reply = if who is some(person) {
    client = people[Int(person)]
    client.post_call(Server.away.set_booked(id_of(client), first_date, last_date, is_off))
  } else {
    people[lead_at].post_call(Server.away.set_holiday(first_date, last_date, is_off))
  }

  var after = copy self, weekdays = 0, are_open = true
  for day in first..=last {
    if day.floor_mod(7) >= 5 { continue }
    weekdays += 1
    if day < @monday or @locked_mondays.has(day - day.floor_mod(7)) { are_open = false }
    after.days_off.retain(it => it != (who, day))
    if is_off { after.days_off.push((who, day)) }
  }

  if is_accepted(reply, weekdays > 0 and are_open and not @squeezes_anyone(after)) { self = after }
}

fn Model.excuse(edit self, people: [TestClient], who: Who, week: Int, is_excused: Bool) {
  reply = people[lead_at].post_call(excusing(people[Int(who)], week, is_excused: is_excused))
  var after = copy self
  after.excused.retain(it => it != (who, week))
  if is_excused { after.excused.push((who, week)) }
  is_due = week == @locked_mondays.size and @rows.any(it => it.who == who and it.week == week)
  if is_accepted(reply, is_due and not @squeezes_anyone(after)) { self = after }
}

// Steps are taken on a Monday, so that's today.
fn Model.leave_and_return(edit self, edit people: List<TestClient>, who: Who) {
  var rows = List<Row>(), days_off = List<(Who?, Int)>()
  for row in @rows {
    if row.who == who and row.week == @week and not @is_locked {
      @waiting.push(row.title)
    } else {
      rows.push(row)
    }
  }

  for (whose, day) in @days_off {
    is_fixed = day < @monday or @locked_mondays.has(day - day.floor_mod(7))
    if whose != who or is_fixed { days_off.push((whose, day)) }
  }

  (lead, id) = (copy people[lead_at], id_of(people[Int(who)]))
  expect lead.send(Server.people.leftovers(id)) == Leftovers {
    promises: @rows.size - rows.size,
    booked_days: @days_off.size - days_off.size,
    invitations: 0,
  }

  for is_disabled in [true, false] { lead.send(Server.people.set_disabled(id, is_disabled)) }
  people[Int(who)] = signed_in(who.name)
  (@rows, @days_off) = (rows, days_off)
}

// `people` has Ann, Bo and then the lead.
const lead_at = 2

fn Model.take_step(edit self, edit people: List<TestClient>, step: Step) {
  match step {
    :promise(who, points) => {
      @tasks += 1
      title = "Task {@tasks}"
      reply = people[Int(who)].post_call(Server.planning.promise_new(@week, title, points))
      if is_accepted(reply, @may_promise(who, points)) {
        @rows.push(Row { week: @week, title, who, points })
      }
    }
    :take_waiting(who, pick, points) => {
      tasks = people[Int(who)].send(Server.backlog.list())
      task = tasks.get(pick % max(tasks.size, 1)) else return
      reply =
        people[Int(who)].post_call(Server.planning.promise_waiting(@week, Seen.of(task), points))
      if is_accepted(reply, @may_promise(who, points)) {
        @rows.push(Row { week: @week, title: task.title, who, points })
        @waiting.retain(title => title != task.title)
      }
    }
    :book(who, offset, days, is_off) =>
      @book(people, who, @monday + offset, @monday + offset + days - 1, is_off)
    :excuse(who, weeks_back, is_excused) => @excuse(people, who, @week - weeks_back, is_excused)
    :leave_and_return(who) => @leave_and_return(edit people, who)
    :resize(pick, _) | :put_back(pick) | :tick(pick, _, _) | :explain(pick, _) => {
      if not @rows.is_empty() {
        @change_row(people, @rows.size - 1 - pick % min(@rows.size, 4), step)
      }
    }
  }
}

fn Model.change_row(edit self, people: [TestClient], at: Int, step: Step) {
  row = copy @rows[at]
  owner = people[Int(row.who)]
  (card, is_current) = (@card(owner, row), row.week == @week)
  match step {
    :resize(_, points) => {
      was = Terms { title: card.title, points: card.points }
      call = Server.planning.revise(row.week, card.task_id, Edit.of(was, Terms { ..was, points }))
      fits = is_current and @has_room(row.who, points - row.points)
      if is_accepted(owner.post_call(call), fits) { @rows[at].points = points }
    }
    :put_back(_) => {
      reply = owner.post_call(Server.planning.put_back(Seen.of(card)))
      if is_accepted(reply, is_current and not @is_locked) {
        @rows.remove(at)
        @waiting.push(row.title)
      }
    }
    :tick(_, is_done, has_agreed) => {
      reply = owner.post_call(
        Server.outcomes.set_finished(card.task_id, row.week, is_done, may_delete_note: has_agreed)
      )
      must_ask = is_done and row.progress is :explained(_) and not has_agreed
      if is_accepted(reply, is_current and @is_locked and not must_ask)
          and is_done != (row.progress is :finished) {
        @rows[at].progress = if is_done { :finished } else { :unfinished }
      }
    }
    :explain(_, reason) => {
      // Each reason's note is its name, so a note that was lost or left behind is noticed.
      was = Explanation { reason: row.progress.reason(), note: row.progress.reason()?.name else "" }
      change = Edit.of(was, Explanation { reason, note: reason.name })
      reply = owner.post_call(Server.outcomes.explain(card.task_id, row.week, change))
      if is_accepted(reply, row.progress is not :finished and (@is_locked or not is_current)) {
        @rows[at].progress = :explained(reason)
      }
    }
    else => never
  }
}

fn Model.take_steps(edit self, edit people: List<TestClient>, steps: [Step]) {
  for step in steps {
    @take_step(edit people, step)
    shown = board_for(people[0]).week.cards
    expected = @rows.filter(row => row.week == @week)
    expect shown.size == expected.size
    for row in expected {
      card = shown.first_where(it => it.title == row.title) else panic("not on the board")
      expect card.points == row.points and card.progress == row.progress
    }

    expect people[0].send(Server.backlog.list()).map(it => Text(it.title)).sorted()
      == @waiting.sorted()
  }

  for who in Who.all { expect standing_of(people[Int(who)]).limit == @limit(who) }
}

// Puts promises back until everyone fits, and sees that there's one to lock.
fn Model.lock(edit self, edit people: List<TestClient>) {
  lead = copy people[lead_at]
  for who in Who.all {
    while @promised(who) > @limit(who) {
      _ = is_accepted(lead.post_call(locking(lead)), false)
      @change_row(people, @rows.find_last_where(it => it.who == who) else never, :put_back(0))
    }
  }

  if @rows.last()?.week != @week {
    for who in [some(Who.ann), none] { @book(people, who, @monday, @monday, false) }
    @take_step(edit people, :promise(:ann, 1))
  }

  lead.send(locking(lead))
  @is_locked = true
  @locked_mondays.push(@monday)
}

fn Model.wait_for_next_week(edit self) {
  wait_for_monday()
  @monday += 7
}

fn Model.play_week(edit self, plan: Plan) {
  var people: List<TestClient> = [signed_in("ann"), signed_in("bo"), signed_in("admin")]
  lead = copy people[lead_at]
  for at, row in copy @rows {
    if row.who is :ann and row.progress is :unfinished {
      @change_row(people, at, :explain(0, :other))
    }
  }

  kept = min(plan.kept, max(@limit(:ann), 1))
  @take_steps(edit people, [Step.promise(:ann, kept)] + plan.before_lock)
  if plan.after_slipping is some(steps) {
    @wait_for_next_week()
    @take_steps(edit people, steps)
  }

  @lock(edit people)
  @anns_locked_limits.push(@limit(:ann))
  @change_row(people, @rows.find_where(it => it.week == @week) else never, :tick(0, true, true))
  @take_steps(edit people, plan.after_lock)
  wait(24h * plan.closing_day)
  is_all_finished = @rows.all(it => it.week != @week or it.progress is :finished)
  if not is_accepted(lead.post_call(closing(lead)), plan.closing_day >= 4 or is_all_finished) {
    close_on_friday(lead)
  }

  for row in @rows {
    if row.week == @week and row.progress is not :finished { @waiting.push(row.title) }
  }

  took_part = Who.all.filter(who => {
    @promised(who) > 0 or [0, 1, 2, 3, 4].any(n => @days_off.has((some(who), @monday + n)))
  })

  expect lead.send(Server.board.closed(@week)).standings
      .map(it => (it.name, it.limit, 5 - it.days_away.size))
      .sorted()
    == took_part.map(who => (Text(who.name), @limit(who), @days_worked(who, @monday)))
  (@week, @is_locked) = (@week + 1, false)
  @wait_for_next_week()
}

test "over five weeks, the server agrees with a plain list" (plans: [Plan; 5]) with scenarios {
  set_time_limit(5m)
  play(() => {
    (_, _, _) = (ready_lead(), joined("ann"), joined("bo"))
    var model = Model {}
    for plan in plans { model.play_week(plan) }

    report = signed_in("bo").send(Server.insights.report("", 52))
    ann = signed_in("ann")
    hers = ann.send(Server.insights.report(id_of(ann), 52))
    expect hers.weeks.filter_map(it => it.limit) == model.anns_locked_limits
    finished = model.rows.filter(it => it.progress is :finished)
    expect (report.total.made, report.total.kept) == (model.rows.size, finished.size)
    expect report.total.delivered == finished.sum(it => it.points)
    expect report.unexplained == model.rows.count(it => it.progress is :unfinished)
  })
}

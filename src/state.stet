// What the server saves, and the rules that it follows. Rows are held in memory, and each change is
// synced to a log on disk before the reply is sent.
import time
import server/members
import server/private_rows { Private }
import server/saved_state
import server/store
import ../share/promise { Note, Points, Promise, Stage, Title }
import ./invariants
import ./plain
import ./roles { Role }
import ./rules

// A form shows the message that follows each `where`.
pub type UserName = Text
  where not it.is_blank() and it.char_count() <= 100, "Enter a name of up to 100 characters."

// The time zone says when Monday and Friday begin.
pub data Settings { starting_limit: Points, time_zone: Text }

// What's fixed about a week when it's locked.
pub data LockedWeek { monday: time.Date, starting_limit: Points }

// A week's number and a task's id. So a task has at most one owner in a week.
pub type PromiseKey = (Int, Text)

pub data PromiseIndexes {
  owner_and_week: store.Index<(Text, Int)>,
  unfinished_by: store.Index<Text>,
  task_id: store.Index<Text>,
}

pub PromiseIndexes is store.Indexes<PromiseKey, Promise> {
  fn add_keys(edit self, key: PromiseKey, promise: Promise) {
    (week, task_id) = key
    @owner_and_week.add((promise.owner_id, week))
    @task_id.add(task_id)
    if promise.progress is :unfinished { @unfinished_by.add(promise.owner_id) }
  }
}

pub type State {
  // By user id. Show these to others, and not email addresses.
  pub names: store.Table<Text, UserName> = store.Table(),

  // This is none until a lead has set the team up.
  pub settings: Settings? = none,

  // Weeks are numbered from 1, and all those before the current one are closed.
  pub current_week: Int = 1,
  pub locked_weeks: store.Table<Int, LockedWeek> = store.Table(),

  // The tasks that are waiting for someone to promise them, by id.
  pub backlog: store.Table<Text, Title> = store.Table(),
  pub promises: store.Table<PromiseKey, Promise, store.InMemory, PromiseIndexes> = store.Table(),

  // What an owner wrote about a miss. It may be personal, so only access.note can read it.
  pub notes: store.Table<PromiseKey, Private<Note>> = store.Table(),

  // The days that each person has booked, by their id, and those that the whole team has off.
  pub bookings: store.Table<(Text, time.Date), ()> = store.Table(),
  pub holidays: store.Table<time.Date, ()> = store.Table(),

  // The id of the lead who excused a week, by its number and the id of the person whose it is.
  pub excuses: store.Table<(Int, Text), Text> = store.Table(),

  // The id of whoever last sent each invitation that hasn't been accepted, by the id of the person
  // invited. One from before senders were saved has no row.
  pub invitations: store.Table<Text, Text> = store.Table(),
}

pub fn State.stage_of(self, week: Int) -> Stage {
  // The rules and the mutations both call this, so only these claims would notice a mistake in it.
  claim (result is :planning) == (week >= @current_week and not @locked_weeks.has(week))
  claim (result is :closed) == (week < @current_week)

  if week < @current_week { return :closed }
  if @locked_weeks.has(week) { :locked } else { :planning }
}

// A locked week keeps the starting limit that it was planned under.
pub fn State.starting_limit_in(self, week: Int) -> Int {
  if @locked_weeks.get(week) is some(locked) { return locked.starting_limit }
  if @settings is some(settings) { settings.starting_limit } else { 0 }
}

pub fn State.promises_in(self, week: Int) -> List<Promise> {
  claim result == plain.promises_in(self, week)

  rows = @promises.all().under(week).to_list()
  proof plain.walk_is_filter(self, rows, row => row.0.0 == week)
  rows.map(row => row.1)
}

pub State is store.Tables

pub const database = saved_state.Database<State>.new()

// Users sign in with an email address that they've shown is theirs. Their session is in a cookie.
pub const store_options: saved_state.Options = saved_state.Options {
  members: members.Options {
    token_transport: :cookie,
    names: :confirmed_emails,
    // So that an admin who leaves can be removed by another. Any admin can then demote or disable
    // the rest, so say that in your README.
    top_role: Role.admin.rank(),
  },
}

pub State is saved_state.Stored {
  keeps_members = true
  keeps_jobs = true
  staff_role = Role.lead.rank()  // The lowest rank for an export that takes `Staff`.

  // This runs after every change, whichever mutation or job made it. If a rule is broken,
  // nothing is saved. Each `proved require` also has it proved that no mutation can break its rule.
  fn rules(before: State, after: State, edit tx: saved_state.Tx) {
    is_lead = tx.role >= Role.lead.rank()

    // ## Names

    tx.guard_rule(
      "only a lead can set someone else's name",
      is_lead or rules.names_are_their_owners(before, after, tx.user_id),
    )

    kept_names = tx.keeps_rule(
      "nobody is given a name that someone else has",
      rules.new_names_are_free(before, after),
    )
    proved require kept_names

    // ## Invitations

    tx.guard_rule(
      "an invitation keeps its last sender until it's accepted or withdrawn",
      rules.invitations_name_their_senders(before, after, tx.user_id, is_lead, tx.members),
    )

    // Only a lead can disable or demote anyone, so a teammate's change is spared the walk.
    tx.guard_rule(
      "no invitation outlasts its sender's time as a lead",
      not is_lead or rules.senders_are_leads(after, tx.members),
    )

    // ## Promises

    kept_locked = tx.keeps_rule(
      "a locked week's promises can't be added to, removed or altered",
      rules.locked_promises_stand(before, after),
    )
    proved require kept_locked

    kept_owners = tx.keeps_rule(
      "only its owner makes or changes a promise",
      rules.promises_are_their_owners(before, after, tx.user_id, is_lead),
    )
    proved require kept_owners

    kept_ticks = tx.keeps_rule(
      "a task is ticked or unticked only while its week is locked",
      rules.ticks_change_only_while_locked(before, after),
    )
    proved require kept_ticks

    // ## Reasons

    kept_reasons = tx.keeps_rule(
      "nobody makes a promise while they owe a reason",
      rules.reasons_come_first(before, after),
    )
    proved require kept_reasons

    kept_no_early_reasons = tx.keeps_rule(
      "no reason is given before the week is locked",
      rules.reasons_wait_for_the_lock(before, after),
    )
    proved require kept_no_early_reasons

    kept_reasons_given =
      tx.keeps_rule("a reason is never taken off a miss", rules.reasons_stay(before, after))
    proved require kept_reasons_given

    // ## Weeks and settings

    kept_order = tx.keeps_rule(
      "a week is planned, then locked, then closed",
      rules.weeks_go_forward(before, after),
    )
    proved require kept_order

    kept_through_stages = tx.keeps_rule(
      "locking or closing a week changes no promise",
      rules.promises_outlast_the_stage(before, after),
    )
    proved require kept_through_stages

    kept_until_friday = tx.keeps_rule(
      "no promise becomes a miss before its week's Friday",
      rules.misses_wait_for_friday(before, after, tx.now),
    )
    proved require kept_until_friday

    kept_apart = tx.keeps_rule(
      "a week falls in a later calendar week than the one before it",
      rules.weeks_never_overlap(before, after),
    )
    proved require kept_apart

    kept_leads = tx.keeps_rule(
      "only a lead locks a week, closes it or changes the settings",
      is_lead or rules.weeks_and_settings_are_unchanged(before, after),
    )
    proved require kept_leads

    // ## The backlog

    kept_withdrawn = tx.keeps_rule(
      "a task that's put back returns to the backlog",
      rules.withdrawn_tasks_return(before, after),
    )
    proved require kept_withdrawn

    kept_misses = tx.keeps_rule(
      "closing a week returns each miss to the backlog",
      rules.misses_return(before, after),
    )
    proved require kept_misses

    // ## Limits

    kept_limits = tx.keeps_rule(
      "nobody adds or enlarges a promise beyond their limit",
      rules.promises_fit_limits(before, after, tx.now),
    )
    proved require kept_limits

    kept_fitting_locks = tx.keeps_rule(
      "no week is locked with anyone over their limit",
      rules.locks_wait_until_all_fit(before, after),
    )
    proved require kept_fitting_locks

    kept_room = tx.keeps_rule(
      "nobody's limit is lowered to below what they've promised",
      rules.nobody_is_squeezed(before, after, tx.now),
    )
    proved require kept_room

    // ## Time off

    kept_own_days = tx.keeps_rule(
      "only a lead changes someone else's days away, or a holiday",
      is_lead or rules.days_away_are_their_owners(before, after, tx.user_id),
    )
    proved require kept_own_days

    kept_locked_days = tx.keeps_rule(
      "a locked week's days away never change",
      rules.locked_days_stand(before, after),
    )
    proved require kept_locked_days

    kept_excusers = tx.keeps_rule(
      "only another lead excuses someone's week or takes that back, in their own name",
      rules.excuses_are_another_leads(before, after, tx.user_id, is_lead),
    )
    proved require kept_excusers

    kept_timely_excuses = tx.keeps_rule(
      "an excuse is for promises in the latest week to be locked",
      rules.excuses_are_timely(before, after),
    )
    proved require kept_timely_excuses

    kept_time_off_alone = tx.keeps_rule(
      "booking or excusing changes no promise, reason or tick",
      rules.time_off_changes_alone(before, after, tx.members),
    )
    proved require kept_time_off_alone

    // ## Notes

    kept_notes = tx.keeps_rule(
      "only its owner writes or removes a note",
      rules.notes_are_their_owners(before, after, tx.user_id),
    )
    proved require kept_notes

    kept_notes_alone = tx.keeps_rule(
      "a change to a note saves nothing else but a reason or a tick",
      rules.notes_change_alone(before, after),
    )
    proved require kept_notes_alone

    // ## Proved, but not guarded here

    // The tests that break a rule on purpose skip the proof, as `keeps_rule` allows for by itself.
    // No mutation can, since package.stet forbids `skip_proof`.
    if not tx.skips_proof {
      // No mutation breaks the invariants below, either.
      proved require if invariants.is_valid(before) { invariants.is_valid(after) }

      // Nor does any touch what a locked week's limits come from (proofs/locks.stet).
      proved require plain.keeps_the_past(before, after)
    }
  }

  // This runs after every change too, and on all the rows when a new release starts.
  fn invariants(before: State, after: State, edit checks: saved_state.Checks) {
    checks.guard_rule(
      "a promise is for a week that has opened",
      invariants.promises_are_in_open_weeks(before, after),
    )
    checks.guard_rule(
      "a task isn't in the backlog while it's promised",
      invariants.promised_tasks_are_not_waiting(before, after),
    )
    checks.guard_rule(
      "a finished task is never promised again, or returned to the backlog",
      invariants.finished_tasks_stay_finished(before, after),
    )
    checks.guard_rule(
      "a note goes with a reason, and has the same owner",
      invariants.notes_go_with_reasons(before, after),
    )

    // A start has no settings before it. Nor has a new team, which has no promises to go through.
    checks.guard_rule(
      "the saved rows agree with one another",
      before.settings is not none or invariants.all_rows_agree(after),
    )
    proved require if invariants.is_valid(before) and checks.have_passed() {
      invariants.is_valid(after)
    }
  }
}

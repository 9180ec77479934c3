// The lead's buttons. Locking and closing a week can't be undone, so each asks first, and says what
// will happen.
import calls
import icons { Icon }
import locale
import widgets/dialog
import widgets/toasts
import ../../src/board { Board, Standing }
import ../../src/excuses
import ../../src/weeks
import ./words

pub view LockButton(shown: Board) {
  live decision = calls.deciding_on(shown.stamp)

  <div class="lead-action">
    <button
      disabled={shown.lock_refusal is not none}
      on.click={
        if await dialog.confirm("Lock the week?", detail: lock_warning(shown), accept: "Lock it") {
          await Server.weeks.lock(@decision.seen)
        }
      }
    >
      <Icon name={icons.lock}/>"Lock the week"
    </button>
    if shown.lock_refusal is some(reason) { <small class="muted">{reason}</small> }
  </div>
}

fn lock_warning(shown: Board) -> Text {
  warning = "The team has promised {words.points(shown.tally.promised)}. After this, nobody can add, remove or resize a promise, including you."
  idle = shown.standings.filter(it => it.tally.made == 0).map(it => it.name)
  if idle.is_empty() {
    warning
  } else {
    "{warning} There are no promises from {locale.list(idle)}."
  }
}

pub view CloseButton(shown: Board) {
  live decision = calls.deciding_on(shown.stamp)

  <div class="lead-action">
    <button
      disabled={shown.close_refusal is not none}
      on.click={
        if await dialog.confirm(
          "Close the week?",
          detail: close_warning(shown),
          accept: "Close it",
        ) {
          await Server.weeks.close(@decision.seen)
          toasts.show("The week is closed, and the next is open for promises.", kind: :success)
        }
      }
    >
      <Icon name={icons.flag}/>"Close the week"
    </button>
    if shown.close_refusal is some(reason) { <small class="muted">{reason}</small> }
  </div>
}

fn close_warning(shown: Board) -> Text {
  unfinished = shown.tally.made - shown.tally.kept
  if unfinished == 0 {
    return "Every promise was kept. Closing the week makes that final."
  }

  behind = shown.standings.filter(it => it.tally.kept < it.tally.made)
  counts = behind.map(it => "{it.name} has {it.tally.made - it.tally.kept}")
  "{unfinished.with_noun("unfinished promise", "unfinished promises")} will count as missed, and earn no points: {locale.list(counts)}. This can't be undone."
}

pub view ExcuseButton(week: Int, standing: Standing) {
  live is_excused = standing.excused_by is not none
  live label = if @is_excused { "Take the excuse back" } else { "Excuse this week" }

  <button
    class="link small excuse"
    aria-label="{@label}: {standing.name}"
    on.click={await Server.excuses.set_excused(week, standing.person_id, not @is_excused)}
  >
    {@label}
  </button>
}

// Choosing a task from the backlog, and sizing it.
import calls
import icons { Icon }
import widgets/dialog { Dialog }
import widgets/toasts
import ../../src/backlog { Task }
import ../../src/planning
import ./layout { Field }
import ./words

const tasks_offered = 4

pub view BacklogPicker(week: Int, points_left: Int) {
  live loaded = Server.backlog.list()
  live tasks = @loaded else []
  var chosen: Task? = none

  if not @tasks.is_empty() {
    <div class="row picker">
      <span class="muted">"From the backlog"</span>
      for waiting in @tasks[..min(tasks_offered, @tasks.size)] {
        <button class="small" aria-label="Promise {waiting.title}" on.click={@chosen = waiting}>
          <Icon name={if waiting.times_missed > 0 { icons.rotate_ccw } else { icons.plus }}/>
          <span>{waiting.title}</span>
        </button>
      }
      if @tasks.size > tasks_offered { <a href="/backlog">"See all {@tasks.size}"</a> }
    </div>
  }
  if @chosen is some(chosen) {
    <SizingDialog week={week} waiting={chosen} points_left={points_left} on.close={@chosen = none}/>
  }
}

// It stays open if someone else takes the task meanwhile, so that the server can say who did.
pub view SizingDialog(week: Int, waiting: Task, points_left: Int, on.close) {
  live tasks = Server.backlog.list()
  live latest = (@tasks else []).first_where(it => it.id == waiting.id) else waiting
  live decision = calls.deciding_on(@latest)

  <Dialog aria-label="Size this task" on.close={on.close()}>
    <form
      on.submit={
        await Server.planning.promise_waiting(week, @decision.seen, form)
        toasts.show("You've promised “{@latest.title}”.", kind: :success)
        on.close()
      }
    >
      <hgroup>
        <h2>{@latest.title}</h2>
        if points_left < 0 {
          <p>"You're {words.points(-points_left)} over your limit."</p>
        } else {
          <p>"You have {words.points(points_left)} left to promise."</p>
        }
      </hgroup>
      <Field label="Size in points" name="points" inputmode="numeric" required autofocus/>
      <footer>
        <button type="button" on.click={on.close()}>"Cancel"</button>
        <button class="primary">"Promise it"</button>
      </footer>
    </form>
  </Dialog>
}

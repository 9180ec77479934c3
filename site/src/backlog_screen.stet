// The tasks that are waiting to be promised.
import calls
import editing { Draft }
import icons
import extra/data_table
import widgets/dialog
import ../../src/backlog { Task }
import ../../src/board
import ./backlog_picker { SizingDialog }
import ./layout { Field, IconButton, Shell }
import ./promise_parts { MissedBefore, own_standing, points_left }
import ./typing_dialog { TypingDialog }

view BacklogScreen() at "/backlog" in Shell {
  live tasks = await Server.backlog.list()
  live shown = await Server.board.current()
  live columns = [
    data_table.column("title", "Task", cell_class: "wrap"),
    data_table.actions_column("Actions", width: 190),
  ]
  live table = data_table.table(@tasks, it => it.id, @columns)
  var edited: Task? = none
  var chosen: Task? = none

  <title>"Backlog"</title>
  <hgroup>
    <h1>"Backlog"</h1>
    <p>"Tasks that anyone may promise. Those that are missed come back here."</p>
  </hgroup>
  <div class="desk"><NewTaskForm/><data_table.Search table={@table}/></div>
  <data_table.Table table={@table} label="Backlog" empty="Nothing is waiting. Add a task above.">
    view cell(waiting, field) {
      if field == "actions" {
        <TaskButtons
          waiting={waiting}
          may_promise={@shown.is_set_up and @shown.week.stage is :planning}
          on.promise={@chosen = waiting}
          on.edit={@edited = waiting}
        />
      } else {
        <span class="row waiting">
          <span class="title">{waiting.title}</span>
          <MissedBefore times={waiting.times_missed}/>
        </span>
      }
    }
  </data_table.Table>
  if @table.page_count > 1 { <data_table.Footer table={@table}/> }
  if @edited is some(edited) {
    latest = @tasks.first_where(it => it.id == edited.id) else edited
    <TitleDialog waiting={latest} on.close={@edited = none}/>
  }
  if @chosen is some(chosen) and own_standing(@shown) is some(mine) {
    <SizingDialog
      week={@shown.week.number}
      waiting={chosen}
      points_left={points_left(mine)}
      on.close={@chosen = none}
    />
  }
}

view NewTaskForm() {
  <form
    class="row one-line"
    on.submit={
      await Server.backlog.add(form)
      form.reset()
    }
  >
    <div>
      <input name="title" aria-label="New task" placeholder="New task" autocomplete="off" required/>
    </div>
    <button class="primary">"Add"</button>
  </form>
}

view TaskButtons(waiting: Task, may_promise: Bool, on.promise, on.edit) {
  live decision = calls.deciding_on(waiting)

  <div class="buttons">
    if may_promise {
      <button class="small" aria-label="Promise {waiting.title}" on.click={on.promise()}>
        "Promise"
      </button>
    }
    <IconButton verb="Edit" subject={waiting.title} icon={icons.pencil} on.click={on.edit()}/>
    <IconButton
      verb="Delete"
      subject={waiting.title}
      icon={icons.trash}
      on.click={
        if await dialog.confirm(
          "Delete “{waiting.title}”?",
          accept: "Delete",
          is_destructive: true,
        ) {
          await Server.backlog.delete(@decision.seen)
        }
      }
    />
  </div>
}

// A form in the task's row would be lost if a sort or another page took that row off the screen.
view TitleDialog(waiting: Task, on.close) {
  var draft = Draft.of(waiting.title)

  <TypingDialog
    label="Reword this task"
    has_typing={@draft.text() != waiting.title}
    on.close={on.close()}
  >
    <form
      edits={edit @draft}
      key={waiting.id}
      on.submit={
        await Server.backlog.reword(waiting.id, form)
        on.close()
      }
    >
      <h2>"Reword this task"</h2>
      <Field label="Title" value={edit @draft} required autofocus/>
      <footer>
        <button type="button" on.click={on.close()}>"Cancel"</button>
        <button class="primary">"Save"</button>
      </footer>
    </form>
  </TypingDialog>
}

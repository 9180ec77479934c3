// The tasks that are waiting to be promised.
import calls
import editing { Draft }
import icons
import extra/data_table { DataTable }
import widgets/dialog
import ../../src/backlog { Task }
import ./layout { IconButton, Shell }
import ./promise_parts { MissedBefore }

view BacklogScreen() at "/backlog" in Shell {
  live tasks = await Server.backlog.list()
  live columns = [
    data_table.column("title", "Task", cell_class: "wrap"),
    data_table.actions_column("Actions", width: 190),
  ]
  live table = data_table.table(@tasks, it => it.id, @columns)
  var editing_id: Text? = none

  <title>"Backlog"</title>
  <hgroup>
    <h1>"Backlog"</h1>
    <p>"Tasks that anyone may promise. Those that are missed come back here."</p>
  </hgroup>
  <NewTaskForm/>
  <DataTable table={@table} label="Backlog" empty="Nothing is waiting. Add a task above.">
    view cell(waiting, field) {
      if field == "actions" {
        <TaskButtons waiting={waiting} on.edit={@editing_id = waiting.id}/>
      } else if @editing_id == waiting.id {
        <TitleEditor
          waiting={waiting}
          on.close={if @editing_id == waiting.id { @editing_id = none }}
        />
      } else {
        <span class="row">
          <span class="title">{waiting.title}</span>
          <MissedBefore times={waiting.times_missed}/>
        </span>
      }
    }
  </DataTable>
}

view NewTaskForm() {
  <form
    class="row one-line"
    on.submit={
      await Server.backlog.add(form)
      form.reset()
    }
  >
    <div>
      <input name="title" aria-label="New task" placeholder="New task" autocomplete="off" required/>
    </div>
    <button class="primary">"Add"</button>
  </form>
}

view TaskButtons(waiting: Task, on.edit) {
  live decision = calls.deciding_on(waiting)

  <div class="buttons">
    <IconButton verb="Edit" subject={waiting.title} icon={icons.pencil} on.click={on.edit()}/>
    <IconButton
      verb="Delete"
      subject={waiting.title}
      icon={icons.trash}
      on.click={
        if await dialog.confirm(
          "Delete “{waiting.title}”?",
          accept: "Delete",
          is_destructive: true,
        ) {
          await Server.backlog.delete(@decision.seen)
        }
      }
    />
  </div>
}

view TitleEditor(waiting: Task, on.close) {
  var draft = Draft.of(waiting.title)

  <form
    class="row one-line"
    edits={edit @draft}
    key={waiting.id}
    on.submit={
      await Server.backlog.reword(waiting.id, form)
      on.close()
    }
  >
    <div><input aria-label="Title" value={edit @draft} required autofocus/></div>
    <button>"Save"</button>
    <button type="button" class="ghost" on.click={on.close()}>"Cancel"</button>
  </form>
}

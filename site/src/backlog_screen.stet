// The tasks that are waiting to be promised.
import ../../src/backlog
import ./layout { Shell }

view BacklogScreen() at "/backlog" in Shell {
  live tasks = await Server.backlog.list()

  <header>
    <h1>"Backlog"</h1>
  </header>
  <form
    class="row"
    on.submit={
      await Server.backlog.add(form)
      form.reset()
    }
  >
    <div><input name="title" aria-label="New task" required/></div>
    <button class="primary">"Add"</button>
  </form>
  <ul class="list">
    for waiting in @tasks { <li>{waiting.title}</li> }
  </ul>
}

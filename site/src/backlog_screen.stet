// The tasks that are waiting to be promised.
import ../../src/backlog
import ./layout { Layout }

view BacklogScreen() at "/" in Layout {
  live tasks = await Server.backlog.list()

  <header>
    <h1>"Backlog"</h1>
    <button on.click={Server.sign_out("/")}>"Sign out"</button>
  </header>
  <form
    class="row"
    on.submit={
      await Server.backlog.add(form)
      form.reset()
    }
  >
    <div><input name="title" aria-label="New task" required/></div>
    <button class="primary">"Add"</button>
  </form>
  <ul class="list">
    for waiting in @tasks { <li>{waiting.title}</li> }
  </ul>
}

// The server's routes.
import server/backend
import server/http
import server/page_calls_store
import server/saved_state
import server/store
import ./account
import ./account_mail
import ./backlog
import ./board
import ./history
import ./insights
import ./outcomes
import ./people
import ./planning
import ./reset
import ./state { database }
import ./team_settings
import ./weeks

// To keep one user from filling the server, add `calls_per_tenant` (`stet doc OVERLOAD`).
pub fn config() -> http.Config {
  http.Config {
    logged_params: ["id"],  // The log shows each mutation's id, so it mustn't be a secret.
  }
}

// A file's add_routes serves its queries and mutations.
pub fn add(edit router: backend.Router) {
  account.add_routes(edit router)
  backlog.add_routes(edit router)
  history.add_routes(edit router)
  insights.add_routes(edit router)
  people.add_routes(edit router)
  planning.add_routes(edit router)
  reset.add_routes(edit router)
  team_settings.add_routes(edit router)
  weeks.add_routes(edit router)
  add_note_readers(edit router)
  backend.add_sign_out(edit router, database)
  router.background(() => account_mail.send_codes(database))
  router.background(() => account_mail.send_links(database))
}

// Only these two files can get hold of a note (see main.stet), so none of their exports may put
// anything in a table or send mail, even one that's added later. `explain` and `set_finished` are
// let off, since their own claims show that they copy no note, and so is the store's bookkeeping.
pub fn add_note_readers(edit router: backend.Router) {
  claim never uses store.Table.put except [
    outcomes.explain,
    outcomes.set_finished,
    saved_state.Store,
    page_calls_store.change,
  ]
  claim never uses store.Table.insert
  claim never uses store.Table.update
  claim never uses network

  board.add_routes(edit router)
  outcomes.add_routes(edit router)
}

// Says who sent each request.
pub fn identify(request: backend.Credentials) -> backend.Identity {
  backend.identify(request, database.members())
}

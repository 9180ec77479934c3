// The server's routes.
import server/backend
import server/http
import server/saved_state
import ./account
import ./account_mail
import ./away
import ./backlog
import ./board
import ./excuses
import ./history
import ./insights
import ./outcomes
import ./people
import ./planning
import ./reset
import ./state { database }
import ./team_settings
import ./weeks

// To keep one user from filling the server, add `calls_per_tenant` (`stet doc OVERLOAD`).
pub fn config() -> http.Config {
  http.Config {
    logged_params: ["id"],  // The log shows each mutation's id, so it mustn't be a secret.
  }
}

// A file's add_routes serves its queries and mutations.
pub fn add(edit router: backend.Router) {
  account.add_routes(edit router)
  away.add_routes(edit router)
  backlog.add_routes(edit router)
  excuses.add_routes(edit router)
  history.add_routes(edit router)
  insights.add_routes(edit router)
  people.add_routes(edit router)
  planning.add_routes(edit router)
  reset.add_routes(edit router)
  team_settings.add_routes(edit router)
  weeks.add_routes(edit router)
  add_boards(edit router)
  add_outcomes(edit router)
  backend.add_sign_out(edit router, database)
  router.background(() => account_mail.send_links(database))
}

// The boards can get hold of a note, so no export in their file may save anything or send mail,
// even one that's added later. Every change to the store goes through `take_step`.
pub fn add_boards(edit router: backend.Router) {
  claim never uses saved_state.Store.take_step
  claim never uses network

  board.add_routes(edit router)
}

// `explain` returns the note that it saves, and `rules.notes_change_alone` stops whatever calls it
// from saving that anywhere else.
pub fn add_outcomes(edit router: backend.Router) {
  claim never uses network

  outcomes.add_routes(edit router)
}

// Says who sent each request.
pub fn identify(request: backend.Credentials) -> backend.Identity {
  backend.identify(request, database.members())
}

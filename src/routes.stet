// The server's routes.
import server/backend
import server/http
import ./account
import ./account_mail
import ./backed
import ./board
import ./comments
import ./duplicates
import ./follows
import ./history
import ./ideas
import ./merges
import ./people
import ./reset
import ./state { database }
import ./team
import ./triage
import ./update_mail
import ./updates
import ./votes

pub fn config() -> http.Config {
  http.Config {
    logged_params: ["id"],  // The log shows each mutation's id, so it mustn't be a secret.
  }
}

// A file's add_routes serves its queries and mutations.
pub fn add(edit router: backend.Router) {
  account.add_routes(edit router)
  backed.add_routes(edit router)
  board.add_routes(edit router)
  comments.add_routes(edit router)
  duplicates.add_routes(edit router)
  follows.add_routes(edit router)
  history.add_routes(edit router)
  ideas.add_routes(edit router)
  merges.add_routes(edit router)
  people.add_routes(edit router)
  reset.add_routes(edit router)
  team.add_routes(edit router)
  triage.add_routes(edit router)
  updates.add_routes(edit router)
  votes.add_routes(edit router)
  backend.add_sign_out(edit router, database)
  router.background(() => account_mail.send_codes(database))
  router.background(() => account_mail.send_links(database))
  router.background(() => update_mail.end_waits())
  router.background(() => update_mail.send_mails())
}

// Says who sent each request.
pub fn identify(request: backend.Credentials) -> backend.Identity {
  backend.identify(request, database.members())
}

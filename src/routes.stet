// The server's routes.
import server/backend
import server/http
import ./account
import ./account_mail
import ./answer_mail
import ./board
import ./decisions
import ./history
import ./people
import ./planning
import ./projects
import ./reserve
import ./reset
import ./state { database }
import ./team
import ./work

pub fn config() -> http.Config {
  http.Config {
    logged_params: ["id"],  // The log shows each mutation's id, so it mustn't be a secret.
  }
}

// A file's add_routes serves its queries and mutations.
pub fn add(edit router: backend.Router) {
  account.add_routes(edit router)
  board.add_routes(edit router)
  decisions.add_routes(edit router)
  history.add_routes(edit router)
  people.add_routes(edit router)
  planning.add_routes(edit router)
  projects.add_routes(edit router)
  reserve.add_routes(edit router)
  reset.add_routes(edit router)
  team.add_routes(edit router)
  work.add_routes(edit router)
  backend.add_sign_out(edit router, database)
  router.background(() => account_mail.send_codes(database))
  router.background(() => account_mail.send_links(database))
  router.background(() => answer_mail.send_queued())
}

// Says who sent each request.
pub fn identify(request: backend.Credentials) -> backend.Identity {
  backend.identify(request, database.members())
}

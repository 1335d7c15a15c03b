// The server's routes.
import server/backend
import server/http
import ./account
import ./account_mail
import ./checklist
import ./helpers
import ./history
import ./homes
import ./places
import ./reset
import ./routines
import ./state { database }
import ./things
import ./today
import ./visits

pub fn config() -> http.Config {
  http.Config {
    logged_params: ["id"],  // The log shows each mutation's id, so it mustn't be a secret.
  }
}

// A file's add_routes serves its queries and mutations.
pub fn add(edit router: backend.Router) {
  account.add_routes(edit router)
  checklist.add_routes(edit router)
  helpers.add_routes(edit router)
  history.add_routes(edit router)
  homes.add_routes(edit router)
  places.add_routes(edit router)
  reset.add_routes(edit router)
  routines.add_routes(edit router)
  things.add_routes(edit router)
  today.add_routes(edit router)
  visits.add_routes(edit router)
  backend.add_sign_out(edit router, database)
  router.background(() => account_mail.send_codes(database))
  router.background(() => account_mail.send_links(database))
}

// Says who sent each request.
pub fn identify(request: backend.Credentials) -> backend.Identity {
  backend.identify(request, database.members())
}

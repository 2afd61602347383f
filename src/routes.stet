// The server's routes.
import server/backend
import server/http
import ./account
import ./account_mail
import ./cells
import ./columns
import ./decisions
import ./example
import ./history
import ./people
import ./proposals
import ./releases
import ./requests
import ./reset
import ./sequences
import ./spreadsheet
import ./state { database }
import ./terms
import ./walks

pub fn config() -> http.Config {
  http.Config {
    logged_params: ["id"],  // The log shows each mutation's id, so it mustn't be a secret.
  }
}

// A file's add_routes serves its queries and mutations.
pub fn add(edit router: backend.Router) {
  account.add_routes(edit router)
  cells.add_routes(edit router)
  columns.add_routes(edit router)
  decisions.add_routes(edit router)
  example.add_routes(edit router)
  history.add_routes(edit router)
  people.add_routes(edit router)
  proposals.add_routes(edit router)
  releases.add_routes(edit router)
  requests.add_routes(edit router)
  reset.add_routes(edit router)
  sequences.add_routes(edit router)
  spreadsheet.add_routes(edit router)
  terms.add_routes(edit router)
  walks.add_routes(edit router)
  backend.add_sign_out(edit router, database)
  router.background(() => account_mail.send_codes(database))
  router.background(() => account_mail.send_links(database))
}

// Says who sent each request.
pub fn identify(request: backend.Credentials) -> backend.Identity {
  backend.identify(request, database.members())
}

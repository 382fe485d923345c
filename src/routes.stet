// The server's routes.
import server/backend
import server/http
import ./acceptance
import ./account
import ./account_mail
import ./cases
import ./committee
import ./debts
import ./files
import ./general
import ./history
import ./instructions
import ./ledger
import ./notices
import ./offers
import ./pastes
import ./people
import ./proposals
import ./reset
import ./state { database }

// To keep one user from filling the server, add `calls_per_tenant` (`stet doc OVERLOAD`).
pub fn config() -> http.Config {
  http.Config {
    logged_params: ["id"],  // The log shows each mutation's id, so it mustn't be a secret.
  }
}

// A file's add_routes serves its queries and mutations.
pub fn add(edit router: backend.Router) {
  acceptance.add_routes(edit router)
  account.add_routes(edit router)
  cases.add_routes(edit router)
  committee.add_routes(edit router)
  debts.add_routes(edit router)
  files.add_routes(edit router)
  general.add_routes(edit router)
  history.add_routes(edit router)
  instructions.add_routes(edit router)
  ledger.add_routes(edit router)
  offers.add_routes(edit router)
  pastes.add_routes(edit router)
  people.add_routes(edit router)
  proposals.add_routes(edit router)
  reset.add_routes(edit router)
  backend.add_sign_out(edit router, database)
  router.background(() => account_mail.send_codes(database))
  router.background(() => account_mail.send_links(database))
  router.background(() => notices.send_queued())
}

// Says who sent each request.
pub fn identify(request: backend.Credentials) -> backend.Identity {
  backend.identify(request, database.members())
}

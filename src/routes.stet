// The server's routes.
import server/backend
import server/http
import ./account
import ./account_mail
import ./claims
import ./desk
import ./details
import ./log
import ./payments
import ./people
import ./rates
import ./reset
import ./sales
import ./settling
import ./state { database }
import ./together
import ./top_ups
import ./trains

// To keep one user from filling the server, add `calls_per_tenant` (`stet doc OVERLOAD`).
pub fn config() -> http.Config {
  http.Config {
    logged_params: ["id"],  // The log shows each mutation's id, so it mustn't be a secret.
  }
}

// A file's add_routes serves its queries and mutations.
pub fn add(edit router: backend.Router) {
  account.add_routes(edit router)
  claims.add_routes(edit router)
  desk.add_routes(edit router)
  details.add_routes(edit router)
  log.add_routes(edit router)
  payments.add_routes(edit router)
  people.add_routes(edit router)
  rates.add_routes(edit router)
  reset.add_routes(edit router)
  sales.add_routes(edit router)
  settling.add_routes(edit router)
  top_ups.add_routes(edit router)
  trains.add_routes(edit router)

  // A clerk sends back each claim that they saw, and the usual limit would fit only about 7,000.
  router.with(http.Options { max_body: 10_000_000 }, group => together.add_routes(edit group))
  backend.add_sign_out(edit router, database)
  router.background(() => account_mail.send_codes(database))
  router.background(() => account_mail.send_links(database))
}

// Says who sent each request.
pub fn identify(request: backend.Credentials) -> backend.Identity {
  backend.identify(request, database.members())
}

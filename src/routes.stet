// The server's routes.
import server/backend
import server/http
import ./account
import ./account_mail
import ./cases
import ./court_settings
import ./parties
import ./roster
import ./counsel
import ./filings
import ./clerk_filings
import ./docket
import ./follow_ups
import ./gaps
import ./inbox
import ./people
import ./reset
import ./service_mail
import ./state { database }

// To keep one user from filling the server, add `calls_per_tenant` (`stet doc OVERLOAD`).
pub fn config() -> http.Config {
  http.Config {
    logged_params: ["id"],  // The log shows each mutation's id, so it mustn't be a secret.
  }
}

// A file's add_routes serves its queries and mutations.
pub fn add(edit router: backend.Router) {
  account.add_routes(edit router)
  cases.add_routes(edit router)
  court_settings.add_routes(edit router)
  parties.add_routes(edit router)
  roster.add_routes(edit router)
  counsel.add_routes(edit router)
  filings.add_routes(edit router)
  clerk_filings.add_routes(edit router)
  docket.add_routes(edit router)
  follow_ups.add_routes(edit router)
  gaps.add_routes(edit router)
  inbox.add_routes(edit router)
  people.add_routes(edit router)
  reset.add_routes(edit router)
  backend.add_sign_out(edit router, database)
  router.background(() => account_mail.send_codes(database))
  router.background(() => account_mail.send_links(database))
  router.background(() => service_mail.send_queued())
}

// Says who sent each request.
pub fn identify(request: backend.Credentials) -> backend.Identity {
  backend.identify(request, database.members())
}

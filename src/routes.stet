// The server's routes.
import server/backend
import server/http
import server/verbs { Verbs }
import ./account
import ./account_mail
import ./certificates
import ./companies
import ./jobs
import ./people
import ./policies
import ./policy_changes
import ./reset
import ./state { database }

// To keep one user from filling the server, add `calls_per_tenant` (`stet doc OVERLOAD`).
pub fn config() -> http.Config {
  http.Config {
    logged_params: ["id"],  // The log shows each mutation's id, so it mustn't be a secret.
  }
}

// A file's add_routes serves its queries and mutations.
pub fn add(edit router: backend.Router) {
  account.add_routes(edit router)
  certificates.add_routes(edit router)
  companies.add_routes(edit router)
  jobs.add_routes(edit router)
  people.add_routes(edit router)
  policies.add_routes(edit router)
  policy_changes.add_routes(edit router)
  reset.add_routes(edit router)
  router.stream("GET /certificates/:id", certificates.send)
  router.stream("GET /certificates/:id/earlier/:position", certificates.send_earlier)
  backend.add_sign_out(edit router, database)
  router.background(() => account_mail.send_codes(database))
  router.background(() => account_mail.send_links(database))
}

// Says who sent each request.
pub fn identify(request: backend.Credentials) -> backend.Identity {
  backend.identify(request, database.members())
}

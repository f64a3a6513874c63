// The server's routes.
import server/backend
import server/http
import ./account
import ./account_mail
import ./closures
import ./club_routes
import ./effects
import ./forecast
import ./guides
import ./junctions
import ./network
import ./people
import ./reports
import ./reset
import ./sample
import ./segments
import ./splits
import ./state { database }

// To keep one user from filling the server, add `calls_per_tenant` (`stet doc OVERLOAD`).
pub fn config() -> http.Config {
  http.Config {
    logged_params: ["id"],  // The log shows each mutation's id, so it mustn't be a secret.
  }
}

// A file's add_routes serves its queries and mutations.
pub fn add(edit router: backend.Router) {
  account.add_routes(edit router)
  closures.add_routes(edit router)
  club_routes.add_routes(edit router)
  effects.add_routes(edit router)
  forecast.add_routes(edit router)
  guides.add_routes(edit router)
  junctions.add_routes(edit router)
  network.add_routes(edit router)
  people.add_routes(edit router)
  reports.add_routes(edit router)
  reset.add_routes(edit router)
  sample.add_routes(edit router)
  segments.add_routes(edit router)
  splits.add_routes(edit router)
  backend.add_sign_out(edit router, database)
  router.background(() => account_mail.send_codes(database))
  router.background(() => account_mail.send_links(database))
}

// Says who sent each request.
pub fn identify(request: backend.Credentials) -> backend.Identity {
  backend.identify(request, database.members())
}

// The server's routes.
import server/backend
import server/http
import ./accepting
import ./accepting_all
import ./account
import ./account_mail
import ./camp_routes
import ./camps
import ./entry_log
import ./forecasts
import ./handing_in
import ./outlook
import ./people
import ./reset
import ./returning
import ./state { database }

// To keep one user from filling the server, add `calls_per_tenant` (`stet doc OVERLOAD`).
pub fn config() -> http.Config {
  http.Config {
    logged_params: ["id"],  // The log shows each mutation's id, so it mustn't be a secret.
  }
}

// A file's add_routes serves its queries and mutations.
pub fn add(edit router: backend.Router) {
  accepting.add_routes(edit router)
  accepting_all.add_routes(edit router)
  account.add_routes(edit router)
  camp_routes.add_routes(edit router)
  camps.add_routes(edit router)
  entry_log.add_routes(edit router)
  forecasts.add_routes(edit router)
  handing_in.add_routes(edit router)
  outlook.add_routes(edit router)
  people.add_routes(edit router)
  reset.add_routes(edit router)
  returning.add_routes(edit router)
  backend.add_sign_out(edit router, database)
  router.background(() => account_mail.send_links(database))
}

// Says who sent each request.
pub fn identify(request: backend.Credentials) -> backend.Identity {
  backend.identify(request, database.members())
}

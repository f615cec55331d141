// The server's routes.
import server/backend
import server/http
import ./account
import ./account_mail
import ./groups
import ./homes
import ./household
import ./middles
import ./overview
import ./people
import ./projects
import ./readings
import ./reminders
import ./reset
import ./state { database }

pub fn config() -> http.Config {
  http.Config {
    logged_params: ["id"],  // The log shows each mutation's id, so it mustn't be a secret.
  }
}

// A file's add_routes serves its queries and mutations.
pub fn add(edit router: backend.Router) {
  account.add_routes(edit router)
  groups.add_routes(edit router)
  homes.add_routes(edit router)
  household.add_routes(edit router)
  middles.add_routes(edit router)
  overview.add_routes(edit router)
  people.add_routes(edit router)
  projects.add_routes(edit router)
  readings.add_routes(edit router)
  reminders.add_routes(edit router)
  reset.add_routes(edit router)
  backend.add_sign_out(edit router, database)
  router.background(() => account_mail.send_codes(database))
  router.background(() => account_mail.send_links(database))
  reminders.add_jobs(edit router)
}

// Says who sent each request.
pub fn identify(request: backend.Credentials) -> backend.Identity {
  backend.identify(request, database.members())
}

// The server's routes.
import server/backend
import server/http
import ./account
import ./account_mail
import ./cards
import ./catalog
import ./copies
import ./devices
import ./drives
import ./history
import ./interviews
import ./marks
import ./people
import ./places
import ./plan
import ./reset
import ./risks
import ./state { database }
import ./write_offs

// To keep one user from filling the server, add `calls_per_tenant` (`stet doc OVERLOAD`).
pub fn config() -> http.Config {
  http.Config {
    logged_params: ["id"],  // The log shows each mutation's id, so it mustn't be a secret.
  }
}

// A file's add_routes serves its queries and mutations.
pub fn add(edit router: backend.Router) {
  account.add_routes(edit router)
  cards.add_routes(edit router)
  catalog.add_routes(edit router)
  copies.add_routes(edit router)
  devices.add_routes(edit router)
  drives.add_routes(edit router)
  history.add_routes(edit router)
  interviews.add_routes(edit router)
  marks.add_routes(edit router)
  people.add_routes(edit router)
  places.add_routes(edit router)
  plan.add_routes(edit router)
  reset.add_routes(edit router)
  risks.add_routes(edit router)
  write_offs.add_routes(edit router)
  backend.add_sign_out(edit router, database)
  router.background(() => account_mail.send_links(database))
}

// Says who sent each request.
pub fn identify(request: backend.Credentials) -> backend.Identity {
  backend.identify(request, database.members())
}

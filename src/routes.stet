// The server's routes.
import server/backend
import server/http
import ./account
import ./account_mail
import ./answers
import ./asking
import ./call_list
import ./decisions
import ./election
import ./links
import ./names
import ./nominations
import ./people
import ./phoning
import ./register
import ./register_import
import ./reset
import ./setup
import ./state { database }
import ./tries

// To keep one user from filling the server, add `calls_per_tenant` (`stet doc OVERLOAD`).
pub fn config() -> http.Config {
  http.Config {
    logged_params: ["id"],  // The log shows each mutation's id, so it mustn't be a secret.
  }
}

// The largest file can change three details of each of some 400,000 members, with a line of history
// for each.
const import_options = http.Options { memory: 1 << 30, cpu: 30s }

// A file's add_routes serves its queries and mutations.
pub fn add(edit router: backend.Router) {
  account.add_routes(edit router)
  answers.add_routes(edit router)
  asking.add_routes(edit router)
  call_list.add_routes(edit router)
  decisions.add_routes(edit router)
  election.add_routes(edit router)
  links.add_routes(edit router)
  names.add_routes(edit router)
  nominations.add_routes(edit router)
  people.add_routes(edit router)
  phoning.add_routes(edit router)
  register.add_routes(edit router)
  router.with(import_options, group => register_import.add_routes(edit group))
  reset.add_routes(edit router)
  setup.add_routes(edit router)
  tries.add_routes(edit router)
  backend.add_sign_out(edit router, database)
  router.background(() => account_mail.send_links(database))
}

// Says who sent each request.
pub fn identify(request: backend.Credentials) -> backend.Identity {
  backend.identify(request, database.members())
}

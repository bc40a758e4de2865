// The server's routes.
import server/backend
import server/http
import ./account
import ./account_mail
import ./action_items
import ./closing
import ./discussion
import ./groups
import ./history
import ./holds
import ./meetings
import ./people
import ./reset
import ./results
import ./state { database }
import ./teammates
import ./teams
import ./topics
import ./votes

// To keep one user from filling the server, add `calls_per_tenant` (`stet doc OVERLOAD`).
pub fn config() -> http.Config {
  http.Config {
    logged_params: ["id"],  // The log shows each mutation's id, so it mustn't be a secret.
  }
}

// A file's add_routes serves its queries and mutations.
pub fn add(edit router: backend.Router) {
  account.add_routes(edit router)
  action_items.add_routes(edit router)
  closing.add_routes(edit router)
  discussion.add_routes(edit router)
  groups.add_routes(edit router)
  history.add_routes(edit router)
  meetings.add_routes(edit router)
  people.add_routes(edit router)
  reset.add_routes(edit router)
  results.add_routes(edit router)
  teammates.add_routes(edit router)
  teams.add_routes(edit router)
  topics.add_routes(edit router)
  votes.add_routes(edit router)
  backend.add_sign_out(edit router, database)
  router.background(() => account_mail.send_codes(database))
  router.background(() => account_mail.send_links(database))
  router.background(() => holds.remove_as_they_end())
}

// Says who sent each request.
pub fn identify(request: backend.Credentials) -> backend.Identity {
  backend.identify(request, database.members())
}

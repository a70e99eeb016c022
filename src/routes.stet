// The server's routes.
import server/backend
import server/http
import ./account
import ./clusters
import ./deadlines
import ./games
import ./history
import ./hosting
import ./luck
import ./state { database }

pub fn config() -> http.Config {
  http.Config {
    logged_params: ["id"],  // The log shows each mutation's id, so it mustn't be a secret.
  }
}

// A file's add_routes serves its queries and mutations.
pub fn add(edit router: backend.Router) {
  account.add_routes(edit router)
  clusters.add_routes(edit router)
  deadlines.add_routes(edit router)
  games.add_routes(edit router)
  history.add_routes(edit router)
  hosting.add_routes(edit router)
  luck.add_routes(edit router)
  backend.add_sign_out(edit router, database)
  router.background(() => deadlines.close_late_turns())
  router.background(() => hosting.grant_unanswered_requests())
}

// Says who sent each request.
pub fn identify(request: backend.Credentials) -> backend.Identity {
  backend.identify(request, database.members())
}

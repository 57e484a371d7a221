// The server's routes.
import server/backend
import server/http
import ./account
import ./playing
import ./state { database }
import ./tables
import ./talk

pub fn config() -> http.Config { http.Config {} }

// A file's add_routes serves its queries and mutations.
pub fn add(edit router: backend.Router) {
  account.add_routes(edit router)
  playing.add_routes(edit router)
  tables.add_routes(edit router)
  talk.add_routes(edit router)
  backend.add_sign_out(edit router, database)
  database.background(edit router, operator => state.run_assistants(operator))
  router.background(() => state.run_clearing())
}

// Says who sent each request.
pub fn identify(request: backend.Credentials) -> backend.Identity {
  backend.identify(request, database.members())
}

// The server's routes.
import server/backend
import server/http
import ./absences
import ./account
import ./classroom
import ./colleagues
import ./draws
import ./notes
import ./pupil_week
import ./pupils
import ./register
import ./sample
import ./state { database }

pub fn config() -> http.Config {
  http.Config {
    logged_params: ["id"],  // The log shows each mutation's id, so it mustn't be a secret.
  }
}

// A file's add_routes serves its queries and mutations.
pub fn add(edit router: backend.Router) {
  absences.add_routes(edit router)
  account.add_routes(edit router)
  classroom.add_routes(edit router)
  colleagues.add_routes(edit router)
  draws.add_routes(edit router)
  notes.add_routes(edit router)
  pupil_week.add_routes(edit router)
  pupils.add_routes(edit router)
  register.add_routes(edit router)
  sample.add_routes(edit router)
  backend.add_sign_out(edit router, database)
}

// Says who sent each request.
pub fn identify(request: backend.Credentials) -> backend.Identity {
  backend.identify(request, database.members())
}

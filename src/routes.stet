// The server's routes.
import server/backend
import server/http
import server/verbs { Verbs }
import ./account
import ./account_mail
import ./archive
import ./collections
import ./drafts
import ./history
import ./outcomes
import ./people
import ./photos
import ./plans
import ./reset
import ./samples
import ./state { database }
import ./tries
import ./verdicts
import ./voting

pub fn config() -> http.Config {
  http.Config {
    logged_params: ["id"],  // The log shows each mutation's id, so it mustn't be a secret.
  }
}

// A file's add_routes serves its queries and mutations.
pub fn add(edit router: backend.Router) {
  account.add_routes(edit router)
  archive.add_routes(edit router)
  collections.add_routes(edit router)
  drafts.add_routes(edit router)
  history.add_routes(edit router)
  outcomes.add_routes(edit router)
  people.add_routes(edit router)
  photos.add_routes(edit router)
  plans.add_routes(edit router)
  reset.add_routes(edit router)
  samples.add_routes(edit router)
  tries.add_routes(edit router)
  verdicts.add_routes(edit router)
  voting.add_routes(edit router)
  router.stream("GET /photos/:id", photos.send)
  backend.add_sign_out(edit router, database)
  router.background(() => account_mail.send_links(database))
}

// Says who sent each request.
pub fn identify(request: backend.Credentials) -> backend.Identity {
  backend.identify(request, database.members())
}

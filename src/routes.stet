// The server's routes.
import server/backend
import server/http
import server/verbs { Verbs }
import ./account
import ./account_mail
import ./claims
import ./drawings
import ./garden
import ./journal
import ./notice_mail
import ./notices
import ./people
import ./pictures
import ./plans
import ./plants
import ./reset
import ./revisions
import ./state { database }
import ./visits

pub fn config() -> http.Config {
  http.Config {
    logged_params: ["id"],  // The log shows each mutation's id, so it mustn't be a secret.
  }
}

// A file's add_routes serves its queries and mutations.
pub fn add(edit router: backend.Router) {
  account.add_routes(edit router)
  claims.add_routes(edit router)
  drawings.add_routes(edit router)
  garden.add_routes(edit router)
  journal.add_routes(edit router)
  notices.add_routes(edit router)
  people.add_routes(edit router)
  pictures.add_routes(edit router)
  plans.add_routes(edit router)
  plants.add_routes(edit router)
  reset.add_routes(edit router)
  revisions.add_routes(edit router)
  visits.add_routes(edit router)
  router.stream("GET /pictures/:id/:stage_name", pictures.send)
  backend.add_sign_out(edit router, database)
  router.background(() => account_mail.send_links(database))
  router.background(() => notice_mail.send_queued())
}

// Says who sent each request.
pub fn identify(request: backend.Credentials) -> backend.Identity {
  backend.identify(request, database.members())
}

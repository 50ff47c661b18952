// The server's routes.
import server/backend
import server/http
import server/verbs { Verbs }
import ./account
import ./account_mail
import ./answers
import ./clients
import ./drafts
import ./lists
import ./outbox
import ./people
import ./pictures
import ./policies
import ./posts
import ./publishing
import ./reset
import ./reviewers
import ./state { database }
import ./waits
import ./writing

pub fn config() -> http.Config {
  http.Config {
    logged_params: ["id"],  // The log shows each mutation's id, so it mustn't be a secret.
  }
}

// A file's add_routes serves its queries and mutations.
pub fn add(edit router: backend.Router) {
  account.add_routes(edit router)
  answers.add_routes(edit router)
  clients.add_routes(edit router)
  drafts.add_routes(edit router)
  lists.add_routes(edit router)
  people.add_routes(edit router)
  pictures.add_routes(edit router)
  policies.add_routes(edit router)
  posts.add_routes(edit router)
  publishing.add_routes(edit router)
  reset.add_routes(edit router)
  reviewers.add_routes(edit router)
  waits.add_routes(edit router)
  writing.add_routes(edit router)
  router.stream("GET /pictures/:id", pictures.send)
  backend.add_sign_out(edit router, database)
  router.background(() => account_mail.send_links(database))
  router.background(() => outbox.send_all())
  router.background(() => pictures.delete_unused())
}

// Says who sent each request.
pub fn identify(request: backend.Credentials) -> backend.Identity {
  backend.identify(request, database.members())
}

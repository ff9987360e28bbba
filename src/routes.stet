// The server's routes.
import server/backend
import server/http
import server/verbs { Verbs }
import ./account
import ./account_mail
import ./attention
import ./feed
import ./people
import ./photos
import ./quarters
import ./rankings
import ./repairs
import ./replacements
import ./replies
import ./reset
import ./retiring
import ./reviews
import ./state { database }
import ./to_do
import ./workshops

// To keep one user from filling the server, add `calls_per_tenant` (`stet doc OVERLOAD`).
pub fn config() -> http.Config {
  http.Config {
    logged_params: ["id"],  // The log shows each mutation's id, so it mustn't be a secret.
  }
}

// A file's add_routes serves its queries and mutations.
pub fn add(edit router: backend.Router) {
  account.add_routes(edit router)
  attention.add_routes(edit router)
  feed.add_routes(edit router)
  people.add_routes(edit router)
  quarters.add_routes(edit router)
  rankings.add_routes(edit router)
  repairs.add_routes(edit router)
  replacements.add_routes(edit router)
  replies.add_routes(edit router)
  reset.add_routes(edit router)
  retiring.add_routes(edit router)
  reviews.add_routes(edit router)
  to_do.add_routes(edit router)
  workshops.add_routes(edit router)

  // A photograph from a phone in the old city can take minutes to arrive.
  router.with(http.Options { time_limit: 5m }, group => photos.add_routes(edit group))
  router.stream("GET /photos/:repair_id/:age/:architect_id/:id", photos.send)

  backend.add_sign_out(edit router, database)
  router.background(() => account_mail.send_codes(database))
  router.background(() => account_mail.send_links(database))
  router.background(() => account_mail.send_notices())
}

// Says who sent each request.
pub fn identify(request: backend.Credentials) -> backend.Identity {
  backend.identify(request, database.members())
}

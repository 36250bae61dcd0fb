// The server's routes.
import server/backend
import server/http
import ./account
import ./account_mail
import ./cohort
import ./courses
import ./drafting
import ./learning
import ./people
import ./publishing
import ./reset
import ./state { database }

pub fn config() -> http.Config {
  http.Config {
    logged_params: ["id"],  // The log shows each mutation's id, so it mustn't be a secret.
  }
}

// A file's add_routes serves its queries and mutations.
pub fn add(edit router: backend.Router) {
  account.add_routes(edit router)
  cohort.add_routes(edit router)
  learning.add_routes(edit router)
  people.add_routes(edit router)
  reset.add_routes(edit router)

  // Publishing, discarding and deleting send the whole draft that was seen, which can take 5 MB.
  router.with(http.Options { max_body: 8_000_000 }, group => {
    courses.add_routes(edit group)
    drafting.add_routes(edit group)
    publishing.add_routes(edit group)
  })

  backend.add_sign_out(edit router, database)
  router.background(() => account_mail.send_codes(database))
  router.background(() => account_mail.send_links(database))
}

// Says who sent each request.
pub fn identify(request: backend.Credentials) -> backend.Identity {
  backend.identify(request, database.members())
}

// The server's routes.
import server/backend
import server/http
import ./account
import ./account_mail
import ./clashes
import ./conversions
import ./discussion
import ./formulas
import ./links
import ./overview
import ./papers
import ./people
import ./quantities
import ./reset
import ./retirement_mail
import ./retiring
import ./sample
import ./state { database }

pub fn config() -> http.Config {
  http.Config {
    logged_params: ["id"],  // The log shows each mutation's id, so it mustn't be a secret.
  }
}

// A file's add_routes serves its queries and mutations.
pub fn add(edit router: backend.Router) {
  account.add_routes(edit router)
  clashes.add_routes(edit router)
  conversions.add_routes(edit router)
  discussion.add_routes(edit router)
  formulas.add_routes(edit router)
  links.add_routes(edit router)
  overview.add_routes(edit router)
  papers.add_routes(edit router)
  people.add_routes(edit router)
  quantities.add_routes(edit router)
  reset.add_routes(edit router)
  retiring.add_routes(edit router)
  sample.add_routes(edit router)
  backend.add_sign_out(edit router, database)
  router.background(() => account_mail.send_codes(database))
  router.background(() => account_mail.send_links(database))
  router.background(() => retirement_mail.send_notices())
}

// Says who sent each request.
pub fn identify(request: backend.Credentials) -> backend.Identity {
  backend.identify(request, database.members())
}

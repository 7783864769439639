// The server's routes.
import server/backend
import server/http
import ./account
import ./account_mail
import ./drafts
import ./history
import ./invitations
import ./lead_requests
import ./notices
import ./people
import ./projects
import ./reset
import ./reviews
import ./rounds
import ./send_backs
import ./state { database }
import ./team

pub fn config() -> http.Config {
  http.Config {
    logged_params: ["id", "project_id"],  // The log shows these, so they mustn't be secrets.
  }
}

// A file's add_routes serves its queries and mutations.
pub fn add(edit router: backend.Router) {
  account.add_routes(edit router)
  drafts.add_routes(edit router)
  history.add_routes(edit router)
  invitations.add_routes(edit router)
  lead_requests.add_routes(edit router)
  people.add_routes(edit router)
  projects.add_routes(edit router)
  reset.add_routes(edit router)
  reviews.add_routes(edit router)
  rounds.add_routes(edit router)
  send_backs.add_routes(edit router)
  team.add_routes(edit router)
  backend.add_sign_out(edit router, database)
  router.background(() => account_mail.send_codes(database))
  router.background(() => account_mail.send_links(database))
  router.background(() => notices.send_queued())
}

// Says who sent each request.
pub fn identify(request: backend.Credentials) -> backend.Identity {
  backend.identify(request, database.members())
}

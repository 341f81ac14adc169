// The server's routes.
import server/backend
import server/http
import ./account
import ./account_mail
import ./advisers
import ./chart
import ./companies
import ./drafts
import ./invitations
import ./notices
import ./pins
import ./prospects
import ./publishing
import ./reset
import ./state { database }
import ./updates

pub fn config() -> http.Config {
  http.Config {
    logged_params: ["company_id"],  // The log shows this, so it must never list a name.
  }
}

// A file's add_routes serves its queries and mutations.
pub fn add(edit router: backend.Router) {
  account.add_routes(edit router)
  advisers.add_routes(edit router)
  chart.add_routes(edit router)
  companies.add_routes(edit router)
  drafts.add_routes(edit router)
  invitations.add_routes(edit router)
  pins.add_routes(edit router)
  prospects.add_routes(edit router)
  publishing.add_routes(edit router)
  reset.add_routes(edit router)
  updates.add_routes(edit router)
  backend.add_sign_out(edit router, database)
  router.background(() => account_mail.send_codes(database))
  router.background(() => account_mail.send_links(database))
  router.background(() => notices.send_queued())
}

// Says who sent each request.
pub fn identify(request: backend.Credentials) -> backend.Identity {
  backend.identify(request, database.members())
}

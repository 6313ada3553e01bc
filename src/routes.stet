// The server's routes.
import server/backend
import server/http
import ./account
import ./account_mail
import ./deliveries
import ./distributors
import ./fieldwork
import ./findings
import ./findings_sheet
import ./interview_log
import ./interviews
import ./people
import ./reset
import ./state { database }
import ./village_report
import ./villages
import ./visits

pub fn config() -> http.Config {
  http.Config {
    logged_params: ["id"],  // The log shows each mutation's id, so it mustn't be a secret.
  }
}

// A file's add_routes serves its queries and mutations.
pub fn add(edit router: backend.Router) {
  account.add_routes(edit router)
  deliveries.add_routes(edit router)
  distributors.add_routes(edit router)
  fieldwork.add_routes(edit router)
  findings.add_routes(edit router)
  findings_sheet.add_route(edit router)
  interview_log.add_routes(edit router)
  interviews.add_routes(edit router)
  people.add_routes(edit router)
  reset.add_routes(edit router)
  village_report.add_routes(edit router)
  villages.add_routes(edit router)
  visits.add_routes(edit router)
  backend.add_sign_out(edit router, database)
  router.background(() => account_mail.send_links(database))
}

// Says who sent each request.
pub fn identify(request: backend.Credentials) -> backend.Identity {
  backend.identify(request, database.members())
}

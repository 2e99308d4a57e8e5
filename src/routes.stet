// The server's routes.
import server/backend
import server/http
import server/verbs { Verbs }
import ./account
import ./account_mail
import ./clients
import ./commissions
import ./history
import ./payments
import ./people
import ./queue
import ./repeats
import ./reset
import ./schedules
import ./spreadsheet
import ./state { database }
import ./studio
import ./work

pub fn config() -> http.Config {
  http.Config {
    logged_params: ["id"],  // The log shows each mutation's id, so it mustn't be a secret.
  }
}

// A file's add_routes serves its queries and mutations.
pub fn add(edit router: backend.Router) {
  account.add_routes(edit router)
  clients.add_routes(edit router)
  commissions.add_routes(edit router)
  history.add_routes(edit router)
  payments.add_routes(edit router)
  people.add_routes(edit router)
  queue.add_routes(edit router)
  repeats.add_routes(edit router)
  reset.add_routes(edit router)
  schedules.add_routes(edit router)
  studio.add_routes(edit router)
  work.add_routes(edit router)
  router.read("GET /payments.csv", spreadsheet.payments_csv)
  backend.add_sign_out(edit router, database)
  router.background(() => account_mail.send_links(database))
}

// Says who sent each request.
pub fn identify(request: backend.Credentials) -> backend.Identity {
  backend.identify(request, database.members())
}

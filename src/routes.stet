// The server's routes.
import server/backend
import server/http
import ./account
import ./account_mail
import ./board
import ./gauge
import ./hauling
import ./history
import ./ledger
import ./load_mail
import ./moving
import ./people
import ./picking
import ./planning
import ./reset
import ./state { database }
import ./tank
import ./washing

pub fn config() -> http.Config {
  http.Config {
    logged_params: ["id"],  // The log shows each mutation's id, so it mustn't be a secret.
  }
}

// A file's add_routes serves its queries and mutations.
pub fn add(edit router: backend.Router) {
  account.add_routes(edit router)
  board.add_routes(edit router)
  gauge.add_routes(edit router)
  hauling.add_routes(edit router)
  history.add_routes(edit router)
  ledger.add_routes(edit router)
  moving.add_routes(edit router)
  people.add_routes(edit router)
  picking.add_routes(edit router)
  planning.add_routes(edit router)
  reset.add_routes(edit router)
  tank.add_routes(edit router)
  washing.add_routes(edit router)
  backend.add_sign_out(edit router, database)
  router.background(() => account_mail.send_codes(database))
  router.background(() => account_mail.send_links(database))
  router.background(() => load_mail.send_queued())
}

// Says who sent each request.
pub fn identify(request: backend.Credentials) -> backend.Identity {
  backend.identify(request, database.members())
}

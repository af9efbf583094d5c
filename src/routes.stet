// The server's routes.
import server/backend
import server/http
import ./account
import ./account_mail
import ./capacity
import ./decisions
import ./desk
import ./digs
import ./news
import ./people
import ./planning
import ./reports
import ./requests
import ./reset
import ./scheduling
import ./state { database }
import ./streets
import ./trades
import ./waits

pub fn config() -> http.Config {
  http.Config {
    logged_params: ["id"],  // The log shows each mutation's id, so it mustn't be a secret.
  }
}

// A file's add_routes serves its queries and mutations.
pub fn add(edit router: backend.Router) {
  account.add_routes(edit router)
  capacity.add_routes(edit router)
  decisions.add_routes(edit router)
  desk.add_routes(edit router)
  digs.add_routes(edit router)
  people.add_routes(edit router)
  planning.add_routes(edit router)
  reports.add_routes(edit router)
  requests.add_routes(edit router)
  reset.add_routes(edit router)
  scheduling.add_routes(edit router)
  streets.add_routes(edit router)
  trades.add_routes(edit router)
  waits.add_routes(edit router)
  backend.add_sign_out(edit router, database)
  router.background(() => account_mail.send_codes(database))
  router.background(() => account_mail.send_links(database))
  router.background(() => news.send_all())
}

// Says who sent each request.
pub fn identify(request: backend.Credentials) -> backend.Identity {
  backend.identify(request, database.members())
}

// The server's routes.
import server/backend
import server/http
import server/jobs
import ./account
import ./account_mail
import ./booking
import ./calendar
import ./closures
import ./gate
import ./guests
import ./households
import ./moving
import ./people
import ./reset
import ./seasons
import ./state { database }
import ./waiting
import ./waiting_mail

pub fn config() -> http.Config {
  http.Config {
    logged_params: ["id"],  // The log shows each mutation's id, so it mustn't be a secret.
  }
}

// A file's add_routes serves its queries and mutations.
pub fn add(edit router: backend.Router) {
  account.add_routes(edit router)
  booking.add_routes(edit router)
  calendar.add_routes(edit router)
  closures.add_routes(edit router)
  gate.add_routes(edit router)
  guests.add_routes(edit router)
  households.add_routes(edit router)
  moving.add_routes(edit router)
  people.add_routes(edit router)
  reset.add_routes(edit router)
  seasons.add_routes(edit router)
  waiting.add_routes(edit router)
  backend.add_sign_out(edit router, database)
  router.background(() => account_mail.send_codes(database))
  router.background(() => account_mail.send_links(database))
  router.background(() => waiting_mail.send_all())
  router.background(
    () => jobs.when_due(database, db => db.waits.times(it => it.ends), waiting.end_at_noon)
  )
}

// Says who sent each request.
pub fn identify(request: backend.Credentials) -> backend.Identity {
  backend.identify(request, database.members())
}

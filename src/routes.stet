// The server's routes.
import server/backend
import server/http
import ./account
import ./account_mail
import ./breakdown
import ./checks
import ./cooled
import ./corrections
import ./intakes
import ./notes
import ./notices
import ./offers
import ./outcomes
import ./outlooks
import ./pasting
import ./patterns
import ./people
import ./practice
import ./profile
import ./reissues
import ./reminders
import ./rescheduling
import ./reset
import ./roster
import ./state { database }

// To keep one user from filling the server, add `calls_per_tenant` (`stet doc OVERLOAD`).
pub fn config() -> http.Config {
  http.Config {
    logged_params: ["id"],  // The log shows each mutation's id, so it mustn't be a secret.
  }
}

// A file's add_routes serves its queries and mutations.
pub fn add(edit router: backend.Router) {
  account.add_routes(edit router)
  breakdown.add_routes(edit router)
  checks.add_routes(edit router)
  cooled.add_routes(edit router)
  corrections.add_routes(edit router)
  intakes.add_routes(edit router)
  notes.add_routes(edit router)
  offers.add_routes(edit router)
  outcomes.add_routes(edit router)
  outlooks.add_routes(edit router)
  pasting.add_routes(edit router)
  patterns.add_routes(edit router)
  people.add_routes(edit router)
  practice.add_routes(edit router)
  profile.add_routes(edit router)
  reissues.add_routes(edit router)
  rescheduling.add_routes(edit router)
  reset.add_routes(edit router)
  roster.add_routes(edit router)
  backend.add_sign_out(edit router, database)
  router.background(() => account_mail.send_codes(database))
  router.background(() => account_mail.send_links(database))
  router.background(() => reminders.queue_rounds())
  router.background(() => reminders.send_queued())
  router.background(() => notices.send_reissued())
  router.background(() => notices.send_new_dates())
}

// Says who sent each request.
pub fn identify(request: backend.Credentials) -> backend.Identity {
  backend.identify(request, database.members())
}

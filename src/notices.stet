// The mail that tells someone what a recruiter has done to their offer.
import logging
import time { Date }
import server/backend { Tx }
import server/jobs
import server/rules
import ../share/india
import ./mail_settings { Mailer }
import ./mailing
import ./reminders
import ./state { database, State }

// ## A reissue

// Each job holds the old address and nothing else, so the mail can't give the new one away.
data Reissued {}

Reissued is jobs.Queue { name = "reissued" }

pub fn queue_reissued(db: State, edit tx: Tx, old_address: Str) {
  if not db.is_practice { Reissued {}.add(edit tx, old_address, old_address) }
}

// This runs until the server stops. account_mail logs what's wrong with the settings.
pub fn send_reissued() {
  mailer = mail_settings.mailer() catch _ { return }
  Reissued {}.run_calls(database, :one_peer, job => {
    mailing.deliver_to_holder(mailer, job.value, "An offer has been reissued", reissued_letter)
  })
}

// It has no name, since a stranger may have that address.
const reissued_letter = """
  Hello,

  The job offer that was made to this email address has been reissued to another. It's no longer shown when you sign in here, and we'll stop asking you about it.

  If that offer was yours and you didn't expect this, please ask your recruiter.

  """

// ## A new joining date

// Each job holds an offer's id, so a mail that's held up has the date as it then stands.
data NewDates {}

NewDates is jobs.Queue { name = "new_dates" }

// Lists its holder as still to be told that date, until the relay has taken their mail.
pub fn queue_new_date(edit db: State, edit tx: Tx, offer_id: Str, date: Date) {
  if db.is_practice { return }
  db.untold.put(offer_id, date)
  NewDates {}.add(edit tx, offer_id, offer_id)
}

// Every start retries at once the new dates' mail that's waiting, and lists its graduates as still
// to be told. The listing is for mail from an earlier release, which listed nobody. That release
// also gave up on some mails, and those are retried too.
pub fn resume_new_dates() {
  queued = database.jobs()
  if queued.count(NewDates {}) + queued.count_given_up(NewDates {}) == 0 { return }
  database.change(rules.no_caller(), retry_and_list_waiting) catch e {
    logging.warn("the new dates' mail that was waiting may not all be listed or retried: {e}")
  }
}

fn retry_and_list_waiting(edit db: State, edit tx: Tx) {
  NewDates {}.retry_all_now(edit tx)
  for id in db.offers.all().keys() {
    if NewDates {}.count_for(tx, id) == 0 { continue }
    offer = db.offers.get(id) else panic("it was just listed")
    intake = db.intakes.get(offer.intake_id) else panic("every offer belongs to an intake")
    db.untold.put(id, intake.starts_on)
  }
}

// One offer's mails go one at a time, so that an old date can't arrive after the new one.
const until_taken = jobs.Options { give_up: :not_ever, max_concurrent_per_owner: 1 }

// This runs until the server stops.
pub fn send_new_dates() {
  (mailer, site_url) = mail_settings.mailer_and_site_url() catch _ { return }
  NewDates {}.run(
    database,
    :one_peer,
    job => send_new_date(mailer, site_url, job.value),
    mark_told,
    until_taken,
  )
}

// Returns the date that was mailed, or none if the offer has gone or its date has passed.
fn send_new_date(mailer: Mailer, site_url: Href, offer_id: Str) -> Date? {
  // Nobody counts as told unless the relay has taken their mail.
  claim if succeeds and result is not none { jobs.require_sent(_) returned _ }

  (db, today) = (database.state(), india.date(Clock.now()))
  offer = try db.offers.get(offer_id)
  intake = db.intakes.get(offer.intake_id) else panic("every offer belongs to an intake")
  if intake.starts_on < today { return none }
  var text = "Hello {offer.name},\n\nYour joining date is now {india.in_words(intake.starts_on)}.\n"
  if reminders.awaiting_answer(db, offer_id, today) is not none {
    text.add("\nPlease answer this month's check. {mailing.how_to_answer(site_url)}")
  }

  mailing.deliver_to_holder(mailer, offer.address, "Your joining date has changed", text)
  intake.starts_on
}

// If their date changed again while that mail was on its way, they're still to be told.
fn mark_told(edit db: State, edit _tx: Tx, offer_id: Text, mailed: Date?) {
  claim every id: Text {
    is_told = id == offer_id and (old db).untold.row(id) == mailed
    db.untold.row(id) == if is_told { none } else { (old db).untold.row(id) }
  }

  if db.untold.get(offer_id) == mailed { db.untold.remove(offer_id) }
}

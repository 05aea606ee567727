// The mail that asks a graduate to answer this month's check.
import time { Date }
import tzdata
import zone
import server/backend { Tx }
import server/jobs
import ../share/india
import ./mail_settings { Mailer }
import ./mailing
import ./state { database, Intake, Offer, State }

// Each job holds an offer's id, so the address is looked up when the mail is sent.
data Reminders {}

Reminders is jobs.Queue { name = "reminders" }

pub fn queue(db: State, edit tx: Tx, offer_id: Str) {
  if not db.is_practice { Reminders {}.add(edit tx, offer_id, offer_id) }
}

// ## The monthly rounds

const second_round_day = 20

// This runs until the server stops.
pub fn queue_rounds() {
  kolkata = tzdata.load("Asia/Kolkata") else panic("that zone is built in")
  jobs.daily(database, "queue reminders", kolkata, queue_round, hour: 9)
}

// It runs every day, so a round that the server was down for is made late, and not missed.
fn queue_round(edit db: State, edit tx: Tx) {
  today = india.date(tx.now)
  round = today.with_day(if today.day < second_round_day { 1 } else { second_round_day })
  if db.last_round == round { return }
  db.last_round = round
  for id in db.offers.all().keys() {
    (offer, _) = awaiting_answer(db, id, today) else continue

    // Someone whose checks have started since the round began has had their mail.
    if offer.asked_from() < round and Reminders {}.count_for(tx, id) == 0 { queue(db, edit tx, id) }
  }
}

// Returns none if the offer has no open check, or its holder has answered.
pub fn awaiting_answer(db: State, offer_id: Str, today: Date) -> (Offer, Intake)? {
  offer = try db.offers.get(offer_id)
  intake = try db.intakes.get(offer.intake_id)
  if today >= intake.starts_on or db.replies.has((offer_id, today.year_month())) { return none }
  (offer, intake)
}

// ## Sending

// This runs until the server stops. account_mail logs what's wrong with the settings.
pub fn send_queued() {
  (mailer, site_url) = mail_settings.mailer_and_site_url() catch _ { return }
  Reminders {}.run_calls(database, :one_peer, job => send(mailer, site_url, job.value))
}

fn send(mailer: Mailer, site_url: Href, offer_id: Str) {
  today = india.date(Clock.now())
  (offer, intake) = awaiting_answer(database.state(), offer_id, today) else return
  subject = "Are you still planning to join? ({zone.format("%B", today.start_of_day())})"
  mailing.deliver_to_holder(mailer, offer.address, subject, letter(offer, intake, site_url))
}

fn letter(offer: Offer, intake: Intake, site_url: Href) -> Text {
  """
    Hello {offer.name},

    Your joining date is {india.in_words(intake.starts_on)}. Each month until then, we ask whether you're certain, wavering or withdrawing. {mailing.how_to_answer(site_url)}
    """
}

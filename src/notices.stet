// The mail that tells someone what a recruiter has done to their offer.
import server/backend { Tx }
import server/jobs
import ./mail_settings { Mailer }
import ./reminders
import ./state { database, State }

// Each job holds the old address and nothing else, so the mail can't give the new one away.
data Reissued {}

Reissued is jobs.Queue { name = "reissued" }

pub fn queue_reissued(db: State, edit tx: Tx, old_address: Str) {
  if not db.is_practice { Reissued {}.add(edit tx, old_address, old_address) }
}

// This runs until the server stops. account_mail logs what's wrong with the settings.
pub fn send_reissued() {
  mailer = mail_settings.mailer() catch _ { return }
  Reissued {}.run_calls(database, :one_peer, job => {
    reminders.deliver(mailer, job.value, "An offer has been reissued", reissued_letter)
  })
}

// It has no name, since a stranger may have that address.
const reissued_letter = """
  Hello,

  The job offer that was made to this email address has been reissued to another. It's no longer shown when you sign in here, and we'll stop asking you about it.

  If that offer was yours and you didn't expect this, please ask your recruiter.

  """

// What the app's own mails share: handing one to the relay, and the words that ask for an answer.
import error
import smtp
import server/jobs
import server/mail
import ./mail_settings { Mailer }

// Call this in a job. It fails unless the relay takes the mail, so that the job can be retried.
pub fn deliver(mailer: Mailer, address: smtp.Address, subject: Str, text: Str) {
  message = smtp.Mail {
    sender: smtp.Mailbox { name: "", address: mailer.sender },
    to: [smtp.Mailbox { name: "", address }],
    subject,
    text,
  }

  with mail.Transport = mailer.relay { jobs.require_sent(mail.try_send("", message)) }
}

// The same, for an address that an offer has or had, which is saved as text.
pub fn deliver_to_holder(mailer: Mailer, to: Str, subject: Str, text: Str) {
  address = smtp.Address.parse_international(to)
    else fail jobs.give_up(error.other("an offer's address can't be mailed"))
  deliver(mailer, address, subject, text)
}

// This ends any mail that asks for an answer.
pub fn how_to_answer(site_url: Href) -> Text {
  """
    It takes a few seconds:

    {site_url}

    The first time, choose "Create an account", and use this email address.

    Your offer stands whatever you answer, and also if you don't.

    """
}

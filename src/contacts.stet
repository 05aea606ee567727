// Who an offer is made to, as a recruiter enters it and sees it.
import email { Email }
import ./state { College, Offer, UserName }

pub data Contact { name: UserName, email: Email, college: College }

pub fn Contact.new(offer: Offer) -> Contact {
  email = Email.read(offer.address) else panic("it was read as an address before it was saved")
  Contact { name: offer.name, email, college: offer.college }
}

pub fn Contact.address(self) -> Text { "{@email}".lower_ascii() }

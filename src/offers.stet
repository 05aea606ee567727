// Adding one graduate. pasting.stet adds a list of them.
import calls
import server/backend { Staff, Tx }
import ../share/india
import ./contacts { Contact }
import ./intakes
import ./reminders
import ./state { Offer, State }

export mutation add(
  staff: Staff,
  edit db: State,
  edit tx: Tx,
  intake_id: Text,
  contact: Contact,
) -> Text {
  intakes.check_takes_offers(db, staff, intake_id, india.date(tx.now))
  if clash_with(db, contact) is some(why) { fail calls.invalid(why, field: "email") }
  insert(edit db, edit tx, intake_id, contact)
}

// Returns why this address can't be given an offer, or none if it can.
pub fn clash_with(db: State, contact: Contact) -> Text? {
  (_, other) = try db.offers.find(it => it.address, contact.address())
  "{other.name} already has an offer at {other.address}."
}

// Saves a new offer and queues its first mail. The caller has checked the intake and the address.
pub fn insert(edit db: State, edit tx: Tx, intake_id: Str, contact: Contact) -> Text {
  id = tx.new_id()
  offer = Offer {
    intake_id,
    name: contact.name,
    address: contact.address(),
    college: contact.college,
    added_on: india.date(tx.now),
  }

  db.offers.insert(id, offer)
  reminders.queue(db, edit tx, id)
  id
}

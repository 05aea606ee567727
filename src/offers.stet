// Adding offers, one at a time or by a pasted list.
import calls
import email { Email }
import time { Date }
import server/backend { Staff, Tx }
import ../share/india
import ../share/pasting { move_box_label }
import ./access
import ./pasted_list
import ./reminders
import ./rescheduling
import ./state { College, Offer, State, UserName }

// Who an offer is made to.
pub data Contact { name: UserName, email: Email, college: College }

pub fn Contact.new(offer: Offer) -> Contact {
  email = Email.read(offer.address) else panic("it was read as an address before it was saved")
  Contact { name: offer.name, email, college: offer.college }
}

pub fn Contact.address(self) -> Text { "{@email}".lower_ascii() }

export mutation add(
  staff: Staff,
  edit db: State,
  edit tx: Tx,
  intake_id: Text,
  contact: Contact,
) -> Text {
  check_takes_offers(db, staff, intake_id, india.date(tx.now))
  if clash_with(db, contact) is some(why) { fail calls.invalid(why, field: "email") }
  insert(edit db, edit tx, intake_id, contact)
}

// How many of a pasted list's people were each.
pub data Tally { added: Int = 0, moved: Int = 0, already_here: Int = 0 }

// A refusal undoes the lines before it, and their mail.
export mutation add_list(
  staff: Staff,
  edit db: State,
  edit tx: Tx,
  intake_id: Text,
  list: Text,
  may_move: Bool,
) -> Tally {
  check_takes_offers(db, staff, intake_id, india.date(tx.now))
  lines = pasted_list.read(list)
  var tally = Tally {}, line_numbers = Map<Text, Int>()
  for line in lines {
    address = line.contact.address()
    if line_numbers.get(address) is some(earlier) {
      fail pasted_list.refusal(line.number, "{address} is also on line {earlier}.")
    }

    line_numbers[address] = line.number
    match db.offers.find(it => it.address, address) {
      none => {
        _ = insert(edit db, edit tx, intake_id, line.contact)
        tally.added += 1
      }
      some((_, offer)) if offer.intake_id == intake_id => tally.already_here += 1
      some((id, _)) if may_move => {
        rescheduling.move_offer(staff, edit db, edit tx, id, intake_id) catch refusal {
          fail pasted_list.refusal(line.number, refusal.message)
        }

        tally.moved += 1
      }
      some((_, offer)) => {
        other = access.intake(db, staff, offer.intake_id)
        why = "{offer.name} is in {other.name}. To move them here, tick “{move_box_label}”."
        fail pasted_list.refusal(line.number, why)
      }
    }
  }

  tally
}

pub fn check_takes_offers(db: State, staff: Staff, intake_id: Str, today: Date) {
  intake = access.intake(db, staff, intake_id)
  if intake.starts_on <= today {
    fail calls.invalid("{intake.name} has already started, so nobody can be added to it.")
  }
}

// Returns why this address can't be given an offer, or none if it can.
pub fn clash_with(db: State, contact: Contact) -> Text? {
  (_, other) = try db.offers.find(it => it.address, contact.address())
  "{other.name} already has an offer at {other.address}."
}

fn insert(edit db: State, edit tx: Tx, intake_id: Str, contact: Contact) -> Text {
  id = tx.new_id()
  offer = Offer {
    intake_id,
    name: contact.name,
    address: contact.address(),
    college: contact.college,
    added_on: india.date(tx.now),
  }

  db.offers.insert(id, offer)
  reminders.queue(db, edit tx, id)
  id
}

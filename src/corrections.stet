// Putting right an offer that was entered wrongly.
import calls { Edit, Seen }
import time { Date }
import server/backend { Staff, Tx }
import ../share/india
import ./access
import ./contacts { Contact }
import ./offers
import ./reminders
import ./responses { fair_days }
import ./state { Offer, State }

export mutation edit_contact(
  staff: Staff,
  edit db: State,
  edit tx: Tx,
  id: Text,
  change: Edit<Contact>,
) -> Contact {
  // Nothing changes but the name, the address and the college.
  claim if succeeds {
    db.differs_only_at_offer(old db, id)
      and (old db).offers.row(id) is some(was)
      and db.offers.row(id) is some(now)
      and now == Offer { ..was, name: result.name, address: now.address, college: result.college }
  }

  saved = access.offer(db, staff, id)
  contact = change.over(Contact(saved))
  address = contact.address()
  if address != saved.address {
    if why_not_readdress(db, id, saved, india.date(tx.now)) is some(why) {
      fail calls.invalid(
        "{why} An admin can reissue the offer instead, before its joining date.",
        field: "email",
      )
    }

    if offers.clash_with(db, contact) is some(why) { fail calls.invalid(why, field: "email") }
    reminders.queue(db, edit tx, id)
  }

  corrected = Offer { ..saved, name: contact.name, address, college: contact.college }
  db.offers.put(id, corrected)
  Contact(corrected)
}

// A new address or a deletion is for a mistake that's noticed at once. That time ends before anyone
// can have been silent, so that neither can be used to drop those who don't answer.
fn is_in_first_week(offer: Offer, today: Date) -> Bool {
  time.days_between(offer.added_on, today) < fair_days
}

// A reissue ends that week early, so that its record is never lost.
fn was_reissued(db: State, id: Str) -> Bool { db.reissues.count_under(id) > 0 }

// One that has been set aside still counts.
fn has_reply(db: State, id: Str) -> Bool {
  db.replies.count_under(id) > 0 or db.set_aside.count_under(id) > 0
}

fn why_not_readdress(db: State, id: Str, offer: Offer, today: Date) -> Str? {
  if was_reissued(db, id) {
    return "This offer has been reissued, so its address can't be edited."
  }

  if not is_in_first_week(offer, today) {
    return "An address can only be edited in the offer's first week."
  }

  if has_reply(db, id) {
    "Someone has replied to this offer, so its address can't be edited."
  } else {
    none
  }
}

pub fn why_not_delete(db: State, id: Str, offer: Offer, today: Date) -> Str? {
  if was_reissued(db, id) {
    return "This offer has been reissued, so it can't be deleted."
  }

  if not is_in_first_week(offer, today) {
    return "An offer can only be deleted in its first week. This one stands until the joining date."
  }

  has_history = has_reply(db, id) or db.notes.count_under(id) > 0 or offer.outcome is not none
  if has_history {
    "This offer has a reply, a note or an outcome, so it can't be deleted."
  } else {
    none
  }
}

export mutation delete(staff: Staff, edit db: State, edit tx: Tx, id: Text, seen: Seen<Contact>) {
  if not db.offers.has(id) { return }
  offer = access.offer(db, staff, id)
  if why_not_delete(db, id, offer, india.date(tx.now)) is some(why) { fail calls.invalid(why) }
  seen.check_unchanged(Contact(offer))
  db.untold.remove(id)
  db.offers.remove(id)
}

// Putting right an offer that was entered wrongly.
import calls { Edit, Seen }
import time { Date }
import server/backend { Staff, Tx }
import ../share/india
import ./access
import ./contacts { Contact }
import ./offers
import ./reminders
import ./responses { fair_days }
import ./state { Offer, State }

export mutation edit_contact(
  staff: Staff,
  edit db: State,
  edit tx: Tx,
  id: Text,
  change: Edit<Contact>,
) -> Contact {
  // Nothing changes but the name, the address and the college.
  claim if succeeds {
    db.differs_only_at_offer(old db, id)
      and (old db).offers.row(id) is some(was)
      and db.offers.row(id) is some(now)
      and now == Offer { ..was, name: result.name, address: now.address, college: result.college }
  }

  saved = access.offer(db, staff, id)
  contact = change.over(Contact(saved))
  address = contact.address()
  if address != saved.address {
    if find_obstacle(db, id, saved, india.date(tx.now)) is some(obstacle) {
      fail calls.invalid(
        "{why_not_readdress(obstacle)} An admin can reissue the offer instead, before its joining date.",
        field: "email",
      )
    }

    if offers.clash_with(db, contact) is some(why) { fail calls.invalid(why, field: "email") }
    reminders.queue(db, edit tx, id)
  }

  corrected = Offer { ..saved, name: contact.name, address, college: contact.college }
  db.offers.put(id, corrected)
  Contact(corrected)
}

// What rules out both a new address and a deletion, which are for a mistake that's noticed at once.
type Obstacle = reissue | first_week_over | reply

// If there are several, this returns the one that a refusal should name.
fn find_obstacle(db: State, id: Str, offer: Offer, today: Date) -> Obstacle? {
  // A reissue ends the first week early, so that its record is never lost.
  if db.reissues.count_under(id) > 0 { return :reissue }

  // That week ends before anyone can have been silent, so it can't be used to drop those who are.
  if time.days_between(offer.added_on, today) >= fair_days { return :first_week_over }

  // Only a reissue sets a reply aside, so none is found here. The test of `set_aside` is just for
  // the proof of `rules.is_new_and_unanswered`, which asks for it and doesn't know that.
  if db.replies.count_under(id) > 0 or db.set_aside.count_under(id) > 0 { return :reply }
  none
}

table why_not_readdress(obstacle: Obstacle) -> Str {
  :reissue         => "This offer has been reissued, so its address can't be edited."
  :first_week_over => "An address can only be edited in the offer's first week."
  :reply           => "Someone has replied to this offer, so its address can't be edited."
}

pub fn why_not_delete(db: State, id: Str, offer: Offer, today: Date) -> Str? {
  match find_obstacle(db, id, offer, today) {
    some(:reissue) => "This offer has been reissued, so it can't be deleted."
    some(:first_week_over) =>
      "An offer can only be deleted in its first week. This one stands until the joining date."
    none if db.notes.count_under(id) == 0 and offer.outcome is none => none
    some(:reply) | none => "This offer has a reply, a note or an outcome, so it can't be deleted."
  }
}

export mutation delete(staff: Staff, edit db: State, edit tx: Tx, id: Text, seen: Seen<Contact>) {
  if not db.offers.has(id) { return }
  offer = access.offer(db, staff, id)
  if why_not_delete(db, id, offer, india.date(tx.now)) is some(why) { fail calls.invalid(why) }
  seen.check_unchanged(Contact(offer))
  db.untold.remove(id)
  db.offers.remove(id)
}

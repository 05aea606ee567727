// Giving an offer to another address, once it's too late to edit that.
import calls { Seen }
import email { Email }
import time { YearMonth }
import server/backend { Staff, Tx }
import ../share/india
import ./access
import ./contacts { Contact }
import ./notices
import ./offers
import ./reminders
import ./responses
import ./roles
import ./state { Offer, Reissue, ReissueReason, State }

export mutation add(
  staff: Staff,
  edit db: State,
  edit tx: Tx,
  id: Text,
  seen: Seen<Contact>,
  email: Email,
  reason: ReissueReason,
) {
  spec day = india.date((old tx).now)

  // Whatever went before, its new holder has no reply, and is asked only from that day.
  claim if succeeds {
    db.offers.row(id) is some(theirs)
      and theirs.address == "{email}".lower_ascii()
      and db.intakes.row(theirs.intake_id) is some(intake)
      and (every month: YearMonth { db.replies.row((id, month)) is none })
      and every date: Int {
        responses.is_asked(theirs.spells(intake.starts_on), date)
          == (day.day_number() <= date < intake.starts_on.day_number())
      }
  }

  roles.check_at_least(tx.role, :admin)
  (offer, today) = (access.offer(db, staff, id), india.date(tx.now))
  seen.check_unchanged(Contact(offer))
  if access.intake(db, staff, offer.intake_id).starts_on <= today {
    fail calls.invalid("{offer.name}'s joining date has come, so the offer can't be reissued.")
  }

  contact = Contact { ..Contact(offer), email }
  address = contact.address()
  if address == offer.address {
    fail calls.invalid("The offer is already at that address.", field: "email")
  }

  if offers.clash_with(db, contact) is some(why) { fail calls.invalid(why, field: "email") }

  number = offer.times_reissued + 1
  record = Reissue { admin_id: tx.user_id, at: tx.now, reason, old_address: offer.address }
  db.reissues.insert((id, number), record)
  set_replies_aside(edit db, id, number)

  // Silence is read from the spells, so starting them afresh is what sets that aside.
  db.offers.put(id, Offer {
    ..offer,
    address,
    earlier_spells: [],
    resumed_on: today,
    times_reissued: number,
  })

  reminders.queue(db, edit tx, id)
  notices.queue_reissued(db, edit tx, offer.address)
}

// Whether just those replies have been moved to `set_aside`, under that number.
spec fn are_set_aside(
  before: State,
  after: State,
  number: Int,
  is_moved: fn((Text, YearMonth)) -> Bool,
) -> Bool {
  (every key: (Text, YearMonth) {
    identical(after.replies.row(key), if is_moved(key) { none } else { before.replies.row(key) })
  })
    and every key: (Text, Int, YearMonth) {
      if key.1 == number and is_moved((key.0, key.2)) {
        before.set_aside.row(key) is none
          and identical(after.set_aside.row(key), before.replies.row((key.0, key.2)))
      } else {
        identical(after.set_aside.row(key), before.set_aside.row(key))
      }
    }
}

fn set_replies_aside(edit db: State, offer_id: Str, number: Int) {
  claim identical(db, State { ..old db, replies: db.replies, set_aside: db.set_aside })
  claim are_set_aside(
    old db,
    db,
    number,
    key => key.0 == offer_id and (old db).replies.row(key) is not none,
  )

  keys = db.replies.all().under(offer_id).keys()
  prove every key: (Text, YearMonth) {
    keys.has(key) == (key.0 == offer_id and db.replies.row(key) is not none)
  }

  for done, key in keys {
    invariant are_set_aside(old db, db, number, it => keys[..done].has(it))

    reply = db.replies.get(key) else panic("it was just listed")
    db.set_aside.insert((offer_id, number, key.1), reply)
    db.replies.remove(key)
  }
}

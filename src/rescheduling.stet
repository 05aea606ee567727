// Changing when graduates join, for a whole intake or for one of them.
import calls { Edit, Seen }
import time { Date }
import server/backend { Staff, Tx }
import ../share/india
import ./access
import ./intakes { Plan }
import ./notices
import ./responses { Spell }
import ./rules
import ./state { Offer, State }

const notice_days = 14

// Whether two offers differ only in their spells, which rules.stet looks after.
spec fn is_only_asked_anew(before: Offer?, after: Offer?) -> Bool {
  (some(was), some(now)) = (before, after) else return before == after
  now == Offer { ..was, earlier_spells: now.earlier_spells, resumed_on: now.resumed_on }
}

// Whether an offer has gone to another intake, with enough notice, the same past and no other
// change.
pub spec fn is_fair_move(db: State, was: Offer, now: Offer, today: Date) -> Bool {
  now.intake_id != was.intake_id
    and is_only_asked_anew(Offer { ..was, intake_id: now.intake_id }, now)
    and db.intakes.row(was.intake_id) is some(left)
    and db.intakes.row(now.intake_id) is some(entered)
    and (entered.starts_on >= left.starts_on or time.days_between(today, entered.starts_on) >= 14)
    and rules.has_same_past(was, left.starts_on, now, entered.starts_on, today)
}

export mutation edit_plan(
  staff: Staff,
  edit db: State,
  edit tx: Tx,
  id: Text,
  change: Edit<Plan>,
) -> Plan {
  // The plan is saved, and no offer changes but for when it's asked.
  claim if succeeds {
    db.intakes.differs_only_at((old db).intakes, id)
      and db.intakes.row(id) is some(intake)
      and Plan(intake) == result
      and every offer_id: Text {
        is_only_asked_anew((old db).offers.row(offer_id), db.offers.row(offer_id))
      }
  }

  (saved, today) = (access.intake(db, staff, id), india.date(tx.now))
  plan = change.over(Plan(saved))
  if plan.starts_on != saved.starts_on {
    if db.offers.count_by(it => it.recorded, id) > 0 {
      fail calls.invalid(
        "Outcomes have been recorded for this date. Move the others to a later intake instead.",
        field: "starts_on",
      )
    }

    is_empty = db.offers.count_by(it => it.intake, id) == 0
    earliest = if is_empty { today } else { earliest_day(saved.starts_on, today) }
    if why_too_early(plan.starts_on, earliest, today) is some(why) {
      fail calls.invalid(why, field: "starts_on")
    }

    tell_all(edit db, edit tx, id, plan.starts_on)
    ask_all_again(edit db, id, saved.starts_on, today)

    // The proof of `rules.intakes_keep_their_past` needs these.
    prove every offer_id: Text {
      db.offers.row(offer_id)?.intake_id == (old db).offers.row(offer_id)?.intake_id
    }

    prove every offer_id: Text {
      if (old db).offers.row(offer_id) is some(was) and was.intake_id == id {
        db.offers.row(offer_id) is some(now)
          and rules.has_same_past(was, saved.starts_on, now, plan.starts_on, today)
      }
    }
  }

  db.intakes.put(id, plan.to_intake())
  plan
}

// `from` is the id of the intake that the recruiter saw this offer in.
export mutation move(
  staff: Staff,
  edit db: State,
  edit tx: Tx,
  id: Text,
  from: Seen<Text>,
  to: Text,
) {
  // The offer goes to that intake, and nothing else changes but for when it's asked, and whether
  // its holder is still to be told their date.
  claim if succeeds {
    db.untold.differs_only_at((old db).untold, id)
      and db.differs_only_at_offer(State { ..old db, untold: db.untold }, id)
      and (old db).offers.row(id) is some(was)
      and is_only_asked_anew(Offer { ..was, intake_id: to }, db.offers.row(id))
  }

  offer = access.offer(db, staff, id)
  from.check_unchanged(offer.intake_id, message: "Someone else has just moved {offer.name}.")
  move_offer(staff, edit db, edit tx, id, to)
}

// Every move goes through here, whether it's from a profile or by a pasted list.
pub fn move_offer(staff: Staff, edit db: State, edit tx: Tx, id: Str, to: Str) {
  (offer, today) = (access.offer(db, staff, id), india.date(tx.now))
  if offer.outcome is not none {
    fail calls.invalid("{offer.name}'s outcome has been recorded. Clear it before moving them.")
  }

  intakes.check_takes_offers(db, staff, to, today)
  old_date = access.intake(db, staff, offer.intake_id).starts_on
  new_date = access.intake(db, staff, to).starts_on
  if why_too_early(new_date, earliest_day(old_date, today), today) is some(why) {
    fail calls.invalid(why)
  }

  if new_date != old_date { notices.queue_new_date(edit db, edit tx, id, new_date) }
  db.offers.put(id, Offer { ..asked_again(offer, old_date, today), intake_id: to })
}

// The earliest date that can be given to someone who was to join on `old_date`. One that's already
// nearer than the notice can only be put off.
fn earliest_day(old_date: Date, today: Date) -> Date {
  claim every date: Date {
    (date >= result)
      == (date >= today and (date >= old_date or time.days_between(today, date) >= 14))
  }

  with_notice = today.plus_days(notice_days) else panic("that's a date")
  max(today, min(old_date, with_notice))
}

fn why_too_early(date: Date, earliest: Date, today: Date) -> Text? {
  if date >= earliest { return none }
  why: Text = if date < today {
    "The new date can't be in the past."
  } else {
    "Nobody's joining date can be brought forward to less than {notice_days} days away."
  }

  "{why} The earliest day allowed is {india.in_words(earliest)}."
}

// The loops below go through these ids, but their claims are about every offer in the table. This
// claim joins the two. rules.stet has its own copy, so that one slip can't change both.
fn offer_ids_in(db: State, intake_id: Str) -> List<Text> {
  claim every id: Text {
    result.has(id) == (db.offers.row(id)?.intake_id == intake_id)
  }

  db.offers.all_with_key(it => it.intake, intake_id).keys()
}

// Queues that date's mail for each of an intake's offers, and for no other.
fn tell_all(edit db: State, edit tx: Tx, intake_id: Str, date: Date) {
  claim identical(db, State { ..old db, untold: db.untold })
  claim every id: Text {
    is_listed = not db.is_practice and db.offers.row(id)?.intake_id == intake_id
    db.untold.row(id) == if is_listed { some(date) } else { (old db).untold.row(id) }
  }

  ids = offer_ids_in(db, intake_id)
  for done, id in ids {
    invariant every other: Text {
      is_listed = not db.is_practice and ids[..done].has(other)
      db.untold.row(other) == if is_listed { some(date) } else { (old db).untold.row(other) }
    }

    notices.queue_new_date(edit db, edit tx, id, date)
  }
}

// Asks each of an intake's offers again, and touches no other.
fn ask_all_again(edit db: State, intake_id: Str, old_date: Date, today: Date) {
  claim identical(db, State { ..old db, offers: db.offers })
  claim every id: Text {
    db.offers.row(id) == (old db).offers.row(id).map(offer => {
      if offer.intake_id == intake_id { asked_again(offer, old_date, today) } else { offer }
    })
  }

  ids = offer_ids_in(db, intake_id)
  for done, id in ids {
    invariant every other: Text {
      db.offers.row(other) == (old db).offers.row(other).map(offer => {
        if ids[..done].has(other) { asked_again(offer, old_date, today) } else { offer }
      })
    }

    prove not ids[..done].has(id)
    offer = db.offers.get(id) else panic("it's in the index")
    db.offers.put(id, asked_again(offer, old_date, today))
  }
}

// If the checks had stopped at the old joining date, they start again today. Otherwise the months
// in between, when nobody could answer, would be read as silence.
fn asked_again(offer: Offer, old_date: Date, today: Date) -> Offer {
  if today < old_date { return offer }
  ended = Spell { from: offer.asked_from(), until: old_date }
  Offer { ..offer, earlier_spells: offer.earlier_spells + [ended], resumed_on: today }
}

export mutation delete_intake(_: Staff, edit db: State, id: Text) {
  if db.offers.count_by(it => it.intake, id) > 0 {
    fail calls.invalid("This intake has graduates. Move them to another before deleting it.")
  }

  db.intakes.remove(id)
}

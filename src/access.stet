// Who may see what. Queries and mutations get their rows from these functions. Only a recruiter's
// request comes with a `Staff`, so a function that takes one can't be called for anyone else.
import calls
import time { YearMonth }
import server/backend { Staff, User }
import server/private_rows { Private }
import ./state { Intake, Note, Offer, Reissue, Reply, State }

// ## For a graduate

// The offer that was made to the user's address, with its id.
pub fn own_offer(db: State, user: User) -> (Text, Offer)? {
  claim if result is some((id, offer)) {
    db.offers.row(id) == offer and db.accounts.row(user.id)?.address == offer.address
  }

  claim if result is none {
    every id: Text {
      if db.offers.row(id) is some(offer) { db.accounts.row(user.id)?.address != offer.address }
    }
  }

  address = (try db.accounts.get(user.id)).address
  (id, offer) = try db.offers.find(it => it.address, address)
  if offer.address == address { (id, offer) } else { none }
}

pub fn own_intake(db: State, user: User) -> Intake? {
  (_, offer) = try own_offer(db, user)
  db.intakes.get(offer.intake_id)
}

// What the user replied to that offer in that month.
pub fn own_reply(db: State, user: User, offer_id: Str, month: YearMonth) -> Reply? {
  read_own(user, try db.replies.get((offer_id, month)))
}

// This looks up each month, since privacy.stet's proof can't follow a walk of the table.
pub fn own_replies(
  db: State,
  user: User,
  offer_id: Str,
  months: [YearMonth],
) -> Map<YearMonth, Reply> {
  by_month(months.map(month => (month, own_reply(db, user, offer_id, month))))
}

fn by_month(found: [(YearMonth, Reply?)]) -> Map<YearMonth, Reply> {
  var replies = Map<YearMonth, Reply>()
  for (month, reply) in found {
    if reply is some(given) { replies[month] = given }
  }

  replies
}

// Returns none if the row is someone else's.
pub fn read_own<T>(user: User, stored: Private<T>) -> read T? {
  from stored
  claim (result is not none) == (stored.owner == user.id)

  stored.read(private_rows.read_as(user.id))
}

// ## For a recruiter

// Every intake with its id, the earliest first.
pub fn intakes(db: State, _staff: Staff) -> List<(Text, Intake)> {
  claim is_permutation(result, db.intakes.entries())

  db.intakes.all().to_list().sorted_by(((_, intake)) => intake.starts_on)
}

pub fn intake(db: State, _staff: Staff, id: Str) -> Intake {
  db.intakes.get(id) else fail calls.not_found("There's no such intake.")
}

// An intake's offers, with their ids.
pub fn offers_in(db: State, _staff: Staff, intake_id: Str) -> List<(Text, Offer)> {
  db.offers.all_with_key(it => it.intake, intake_id).to_list()
}

pub fn offer(db: State, _staff: Staff, id: Str) -> Offer {
  db.offers.get(id) else fail calls.not_found("There's no such offer. It may have been deleted.")
}

pub spec fn saved_reply(db: State, staff: Staff, offer_id: Text, month: YearMonth) -> Reply? {
  read_any(staff, try db.replies.row((offer_id, month)))
}

pub fn replies_to(db: State, staff: Staff, offer_id: Str) -> Map<YearMonth, Reply> {
  claim every month: YearMonth { result.get(month) == saved_reply(db, staff, offer_id, month) }

  var replies = Map<YearMonth, Reply>()
  for row in db.replies.all().under(offer_id) {
    invariant every month: YearMonth {
      replies.get(month)
        == if _rest.rows_left().has((offer_id, month)) {
          none
        } else {
          saved_reply(db, staff, offer_id, month)
        }
    }

    replies[row.key().1] = read_any(staff, row.value())
  }

  replies
}

pub data SignedNote { id: Text, author_id: Text, note: Note }

// The oldest comes first.
pub fn notes_on(db: State, staff: Staff, offer_id: Str) -> List<SignedNote> {
  db.notes.all().under(offer_id).to_list().map((((_, id), stored)) => {
    SignedNote { id, author_id: stored.owner, note: read_any(staff, stored) }
  })
}

// An offer's reissues with their numbers, the oldest first.
pub fn reissues_of(db: State, _staff: Staff, offer_id: Str) -> List<(Int, Reissue)> {
  db.reissues.all().under(offer_id).map(row => (row.key().1, row.value()))
}

// The replies that one of those set aside, the oldest first.
pub fn set_aside_by(
  db: State,
  staff: Staff,
  offer_id: Str,
  number: Int,
) -> List<(YearMonth, Reply)> {
  db.set_aside.all()
    .under((offer_id, number))
    .map(row => (row.key().2, read_any(staff, row.value())))
}

pub fn read_any<T>(_staff: Staff, stored: Private<T>) -> read T {
  from stored

  stored.read(private_rows.read_as(stored.owner)) else panic("that reader is the owner's")
}

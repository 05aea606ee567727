// A graduate's own offer, and their answer to each month's check.
import calls { Seen }
import time { Date, YearMonth }
import server/backend { Now, Tx, User }
import server/private_rows { Private }
import ../share/answers { Answer, Reason, Response }
import ../share/india
import ./access
import ./state { Comment, Intake, Offer, Reply, State }

// What someone says in a reply.
pub data Said { answer: Answer, reason: Reason?, comment: Comment }

pub fn Said.new(reply: Reply) -> Said {
  Said { answer: reply.answer, reason: reply.reason, comment: reply.comment }
}

// The check that's open, and what has been said to it so far.
pub data Check { month: YearMonth, said: Said? }

// `said` is none for a month of silence.
pub data Entry { key month: YearMonth, response: Response, said: Said? }

pub data MyOffer {
  intake_name: Text,
  starts_on: Date,
  days_to_go: Int,
  check: Check?,
  history: List<Entry>,
}

// Returns none if no offer has been made to the user's address.
export query mine(user: User, db: State, now: Now) -> MyOffer? {
  (id, offer) = try access.own_offer(db, user)
  intake = try access.own_intake(db, user)
  today = india.date(now)
  months = offer.added_on.year_month().through(today.year_month())
  check = check_on(db, user, id, today)
  MyOffer {
    intake_name: intake.name,
    starts_on: intake.starts_on,
    days_to_go: time.days_between(today, intake.starts_on),
    check: if today < intake.starts_on { check } else { none },
    history: history(offer, intake, access.own_replies(db, user, id, months), today),
  }
}

fn check_on(db: State, user: User, offer_id: Str, today: Date) -> Check {
  month = today.year_month()
  Check { month, said: access.own_reply(db, user, offer_id, month).map(reply => Said(reply)) }
}

// Someone's responses, the newest first.
pub fn history(
  offer: Offer,
  intake: Intake,
  replies: Map<YearMonth, Reply>,
  today: Date,
) -> List<Entry> {
  offer.trail(intake, replies, today).reversed().map(it => Entry {
    month: it.month,
    response: it.response,
    said: replies.get(it.month).map(reply => Said(reply)),
  })
}

// `seen` keeps a page that's behind from answering the wrong month, or undoing a newer reply.
export mutation answer(user: User, edit db: State, edit tx: Tx, seen: Seen<Check>, said: Said) {
  spec day = india.date((old tx).now)
  spec held = access.own_offer(old db, user)

  // Until the joining date, nothing that someone has said or left unsaid gets their answer refused.
  claim if held is some((id, offer)) and (old db).intakes.row(offer.intake_id) is some(theirs) {
    succeeds == (day < theirs.starts_on and seen.value == check_on(old db, user, id, day))
  }

  // What they said is saved as this month's reply, and nothing else changes.
  claim if succeeds {
    held is some((id, _))
      and identical(db, State { ..old db, replies: db.replies })
      and db.replies.differs_only_at((old db).replies, (id, day.year_month()))
      and db.replies.row((id, day.year_month())) == some(Private(tx.user_id, Reply {
        answer: said.answer,
        reason: if said.answer is :certain { none } else { said.reason },
        comment: said.comment,
        at: stands_since(access.own_reply(old db, user, id, day.year_month()), said.answer, tx.now),
      }))
  }

  (offer_id, _) =
    access.own_offer(db, user) else fail calls.not_found("There's no offer for your email address.")
  intake = access.own_intake(db, user) else panic("every offer belongs to an intake")
  today = india.date(tx.now)
  if today >= intake.starts_on {
    fail calls.invalid("Your joining date has come, so there are no more checks to answer.")
  }

  if seen.value.month != today.year_month() {
    fail calls.invalid("That month's check has closed. Please answer this month's.")
  }

  seen.check_unchanged(
    check_on(db, user, offer_id, today),
    message: "You've answered on another device meanwhile. Send this again to replace that.",
  )

  reason = if said.answer is :certain { none } else { said.reason }
  at = stands_since(access.own_reply(db, user, offer_id, today.year_month()), said.answer, tx.now)
  reply = Reply { answer: said.answer, reason, comment: said.comment, at }
  db.replies.put((offer_id, today.year_month()), Private(tx.user_id, reply))
}

// A follow-up is a note since this time, so an answer that's no colder doesn't ask for another.
fn stands_since(replaced: Reply?, new_answer: Answer, now: Moment) -> Moment {
  earlier = replaced else return now
  if new_answer.is_colder_than(earlier.answer) { now } else { earlier.at }
}

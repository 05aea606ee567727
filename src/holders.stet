// An offer together with its holder's responses, which is what every recruiter's screen is made of.
import time { Date, YearMonth }
import server/backend { Staff }
import ./access
import ./rates { Rates, Standing }
import ./responses { MonthResponse }
import ./stages { Past, Timeline }
import ./state { Intake, Offer, Reply, State }

// `is_untold` says that they have a new joining date, which hasn't been mailed and hasn't passed.
pub data Holder {
  id: Text,
  offer: Offer,
  replies: Map<YearMonth, Reply>,
  trail: List<MonthResponse>,
  is_untold: Bool,
}

pub fn Holder.standing(self) -> Standing {
  Standing { pattern: responses.last_two(@trail), outcome: @offer.outcome }
}

pub fn Holder.newest_reply(self) -> Reply? { @replies.get(try @replies.keys().max()) }

pub fn Holder.timeline(self, joins_on: Date) -> Timeline {
  Timeline { trail: @trail, joins_on, outcome: @offer.outcome }
}

// Those whose intakes had started by that day, since no other had outcomes.
pub fn past(db: State, staff: Staff, today: Date) -> Past {
  started = access.intakes(db, staff).filter(((_, intake)) => intake.starts_on <= today)
  people = started.flat_map(((id, intake)) => {
    in_intake(db, staff, id, today).map(it => it.timeline(intake.starts_on))
  })

  Past { people, min_cases: db.min_cases }
}

// The rates for the graduates of that intake.
pub fn learn_rates(db: State, staff: Staff, intake: Intake, today: Date) -> Rates {
  past(db, staff, today).rates_at(stages.of(intake.starts_on, today))
}

pub fn in_intake(db: State, staff: Staff, intake_id: Str, today: Date) -> List<Holder> {
  // It has each of the intake's offers once, as it's saved, and no other.
  claim if succeeds {
    result.all_distinct(it => it.id)
      and (every holder in result {
        db.offers.row(holder.id) == holder.offer and holder.offer.intake_id == intake_id
      })
      and every id: Text {
        if db.offers.row(id)?.intake_id == intake_id { result.any(it => it.id == id) }
      }
  }

  intake = access.intake(db, staff, intake_id)
  access.offers_in(db, staff, intake_id)
    .map(((id, offer)) => load(db, staff, id, offer, intake, today))
}

pub fn one(db: State, staff: Staff, id: Str, today: Date) -> Holder {
  offer = access.offer(db, staff, id)
  load(db, staff, id, offer, access.intake(db, staff, offer.intake_id), today)
}

fn load(db: State, staff: Staff, id: Str, offer: Offer, intake: Intake, today: Date) -> Holder {
  replies = access.replies_to(db, staff, id)
  is_untold = today <= intake.starts_on and db.untold.has(id)
  Holder { id, offer, trail: offer.trail(intake, replies, today), replies, is_untold }
}

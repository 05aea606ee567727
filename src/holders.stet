// An offer together with its holder's responses, which is what every recruiter's screen is made of.
import time { Date, YearMonth }
import server/backend { Staff }
import ./access
import ./responses { MonthResponse }
import ./state { Intake, Offer, Reply, State }

pub data Holder {
  id: Text,
  offer: Offer,
  replies: Map<YearMonth, Reply>,
  trail: List<MonthResponse>,
}

pub fn in_intake(db: State, staff: Staff, intake_id: Str, today: Date) -> List<Holder> {
  intake = access.intake(db, staff, intake_id)
  access.offers_in(db, staff, intake_id)
    .map(((id, offer)) => load(db, staff, id, offer, intake, today))
}

fn load(db: State, staff: Staff, id: Str, offer: Offer, intake: Intake, today: Date) -> Holder {
  replies = access.replies_to(db, staff, id)
  Holder { id, offer, trail: offer.trail(intake, replies, today), replies }
}

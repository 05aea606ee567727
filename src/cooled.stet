// The list of graduates whose answers have cooled.
import fields
import server/backend { Now, Staff }
import ../share/answers { Reason, Response }
import ../share/india
import ./access
import ./cooling
import ./holders { Holder }
import ./rates { Rates }
import ./roster { Graduate }
import ./state { Intake, State }

pub type FollowUp = to_do | done

// The reason and the comment are from the latest response, so silence has neither.
pub data Cooled {
  graduate: Graduate,
  intake: Text,
  was: Response,
  latest: Response,
  reason: Reason?,
  comment: Text,
  follow_up: FollowUp,
}

pub Cooled is fields.Fields

// Those who join soonest come first, and the coldest of them before the rest.
export query list(staff: Staff, db: State, now: Now) -> List<Cooled> {
  // Nobody is listed on their joining date, or after it.
  claim if succeeds {
    every listed in result {
      db.offers.row(listed.graduate.id) is some(offer)
        and db.intakes.row(offer.intake_id) is some(theirs)
        and india.date(now) < theirs.starts_on
    }
  }

  today = india.date(now)
  known = holders.learn_rates(db, staff, today)
  upcoming = access.intakes(db, staff).filter(((_, intake)) => today < intake.starts_on)
  upcoming.flat_map(((id, intake)) => {
    holders.in_intake(db, staff, id, today)
      .filter_map(holder => describe(db, staff, holder, intake, known))
      .sorted_by(it => -Int(it.latest))
  })
}

fn describe(db: State, staff: Staff, holder: Holder, intake: Intake, known: Rates) -> Cooled? {
  was = try cooling.cooled_from(holder.trail)
  latest = try holder.trail.last()
  reply = holder.replies.get(latest.month)
  cooled_at = reply?.at else india.end_of(latest.month)
  is_followed_up = access.notes_on(db, staff, holder.id).any(it => it.note.at >= cooled_at)
  Cooled {
    graduate: Graduate(holder, known),
    intake: intake.name,
    was,
    latest: latest.response,
    reason: reply?.reason,
    comment: reply?.comment else "",
    follow_up: if is_followed_up { :done } else { :to_do },
  }
}

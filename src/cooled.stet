// The list of graduates whose answers have cooled.
import fields
import time { YearMonth }
import server/backend { Now, Staff }
import ../share/answers { Reason, Response }
import ../share/india
import ./access
import ./cooling { Cooling, FollowUp }
import ./holders { Holder }
import ./intakes { Heading }
import ./rates { Rates }
import ./roster { Graduate }
import ./stages
import ./state { Intake, State }

// `latest` is what they cooled to in `month`, and they may have responded since. The reason and the
// comment are from their newest reply.
pub data Cooled {
  graduate: Graduate,
  intake: Text,
  month: YearMonth,
  was: Response,
  latest: Response,
  has_answered: Bool,
  reason: Reason?,
  comment: Text,
  follow_up: FollowUp,
}

pub Cooled is fields.Fields

// Those who join soonest come first, and the coldest of them before the rest.
export query list(staff: Staff, db: State, now: Now) -> List<Cooled> {
  // Nobody is listed on their joining date, or after it.
  claim if succeeds {
    every listed in result {
      db.offers.row(listed.graduate.id) is some(offer)
        and db.intakes.row(offer.intake_id) is some(theirs)
        and india.date(now) < theirs.starts_on
    }
  }

  today = india.date(now)
  upcoming = access.intakes(db, staff).filter(((_, intake)) => today < intake.starts_on)
  in_use = upcoming.map(((_, intake)) => stages.of(intake.starts_on, today))
  by_stage = holders.past(db, staff, today).rates_at_each(in_use)
  upcoming.flat_map(((id, intake)) => {
    known = by_stage[stages.of(intake.starts_on, today)]
    holders.in_intake(db, staff, id, today)
      .filter_map(holder => describe(db, staff, holder, intake, known))
      .sorted_by(it => -Int(it.latest))
  })
}

// How many of an intake's people are on that list.
pub fn count(db: State, staff: Staff, heading: Heading, people: [Holder]) -> Int {
  if heading.progress.has_started { return 0 }
  people.count(holder => cooling_of(db, staff, holder) is not none)
}

// A silence dates from the end of its month.
fn cooling_of(db: State, staff: Staff, holder: Holder) -> Cooling? {
  notes = access.notes_on(db, staff, holder.id)
  cooling.to_list(holder.trail, month => {
    cooled_at = holder.replies.get(month)?.at else india.end_of(month)
    notes.any(it => it.note.at >= cooled_at)
  })
}

fn describe(db: State, staff: Staff, holder: Holder, intake: Intake, known: Rates) -> Cooled? {
  shown = try cooling_of(db, staff, holder)
  reply = holder.newest_reply()
  Cooled {
    graduate: Graduate(holder, known),
    intake: intake.name,
    month: shown.month,
    was: shown.was,
    latest: shown.response,
    has_answered: reply is not none,
    reason: reply?.reason,
    comment: reply?.comment else "",
    follow_up: shown.follow_up,
  }
}

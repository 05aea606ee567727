// The list of an intake's graduates.
import fields
import server/backend { Now, Staff }
import ../share/answers { Outcome, Response }
import ../share/india
import ./access
import ./holders { Holder }
import ./rates { Rates }
import ./responses { MonthResponse }
import ./state { State }

pub data Graduate {
  key id: Text,
  name: Text,
  address: Text,
  college: Text,
  trail: List<MonthResponse>,
  pattern: Text?,  // as it's labeled, and none for someone who is too new
  chance: Int?,    // in millionths, and none if that pattern is unknown
  outcome: Outcome?,
  is_untold: Bool,  // their new joining date
}

pub Graduate is fields.Fields

pub fn Graduate.new(holder: Holder, known: Rates) -> Graduate {
  pattern = holder.standing().pattern
  Graduate {
    id: holder.id,
    name: holder.offer.name,
    address: holder.offer.address,
    college: holder.offer.college,
    trail: holder.trail,
    pattern: pattern?.label(),
    chance: if pattern is some(theirs) { known.chance(theirs) } else { none },
    outcome: holder.offer.outcome,
    is_untold: holder.is_untold,
  }
}

export query graduates(staff: Staff, db: State, now: Now, intake_id: Text) -> List<Graduate> {
  today = india.date(now)
  known = holders.learn_rates(db, staff, access.intake(db, staff, intake_id), today)
  holders.in_intake(db, staff, intake_id, today).map(holder => Graduate(holder, known))
}

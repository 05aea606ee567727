// The list of an intake's graduates.
import fields
import server/backend { Now, Staff }
import ../share/answers { Outcome, Response }
import ../share/india
import ./holders { Holder }
import ./responses { MonthResponse }
import ./state { State }

pub data Graduate {
  key id: Text,
  name: Text,
  address: Text,
  college: Text,
  trail: List<MonthResponse>,
  latest: Response?,
  outcome: Outcome?,
}

pub Graduate is fields.Fields

pub fn Graduate.new(holder: Holder) -> Graduate {
  Graduate {
    id: holder.id,
    name: holder.offer.name,
    address: holder.offer.address,
    college: holder.offer.college,
    trail: holder.trail,
    latest: holder.trail.last()?.response,
    outcome: holder.offer.outcome,
  }
}

export query graduates(staff: Staff, db: State, now: Now, intake_id: Text) -> List<Graduate> {
  holders.in_intake(db, staff, intake_id, india.date(now)).map(holder => Graduate(holder))
}

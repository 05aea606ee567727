// Each intake's forecast.
import time { Date }
import server/backend { Now, Staff }
import ../share/india
import ./access
import ./cooled
import ./forecast { Forecast, Range }
import ./holders { Holder }
import ./intakes { Heading }
import ./outcomes { HalfRecorded }
import ./rates { Rates }
import ./state { State }

// `answered` is how many have replied to this month's check.
pub data Outlook {
  heading: Heading,
  forecast: Forecast,
  range: Range,
  answered: Int,
  cooled: Int,
  half_recorded: HalfRecorded?,
}

pub fn Outlook.new(
  db: State,
  staff: Staff,
  heading: Heading,
  people: [Holder],
  known: Rates,
  today: Date,
) -> Outlook {
  standings = people.map(it => it.standing())
  Outlook {
    heading,
    forecast: forecast.of(standings, known),
    range: forecast.likely_range(standings, known),
    answered: people.count(it => it.replies.has(today.year_month())),
    cooled: cooled.count(db, staff, heading, people),
    half_recorded: outcomes.half_recorded(db, staff, heading.id, heading.plan.name),
  }
}

// The earliest intake comes first.
export query all(staff: Staff, db: State, now: Now) -> List<Outlook> {
  today = india.date(now)
  headings = access.intakes(db, staff).map(((id, intake)) => Heading(id, intake, today))
  known = holders.past(db, staff, today).rates_at_each(headings.map(it => it.stage))
  headings.map(heading => {
    people = holders.in_intake(db, staff, heading.id, today)
    Outlook(db, staff, heading, people, known[heading.stage], today)
  })
}

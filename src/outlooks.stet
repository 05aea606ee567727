// Each intake's forecast.
import time { Date }
import server/backend { Now, Staff }
import ../share/india
import ./cooled
import ./forecast { Forecast, Range }
import ./holders { Holder }
import ./intakes { Heading }
import ./rates { Rates }
import ./state { State }

// `answered` is how many have replied to this month's check.
pub data Outlook { heading: Heading, forecast: Forecast, range: Range, answered: Int, cooled: Int }

pub fn Outlook.new(
  db: State,
  staff: Staff,
  heading: Heading,
  people: [Holder],
  known: Rates,
  today: Date,
) -> Outlook {
  standings = people.map(it => it.standing())
  Outlook {
    heading,
    forecast: forecast.of(standings, known),
    range: forecast.likely_range(standings, known),
    answered: people.count(it => it.replies.has(today.year_month())),
    cooled: cooled.count(db, staff, heading, people),
  }
}

// The earliest intake comes first.
export query all(staff: Staff, db: State, now: Now) -> List<Outlook> {
  today = india.date(now)
  headings = intakes.headings(db, staff, today)
  known = holders.past(db, staff, today).rates_at_each(headings.map(it => it.stage))
  headings.map(heading => {
    people = holders.in_intake(db, staff, heading.id, today)
    Outlook(db, staff, heading, people, known[heading.stage], today)
  })
}

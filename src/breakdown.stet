// What lies behind one intake's forecast.
import time { YearMonth }
import server/backend { Now, Staff }
import ../share/answers { Reason, Response }
import ../share/heads { one_head }
import ../share/india
import ./access
import ./forecast { Hindsight }
import ./groups { Group }
import ./holders { Holder }
import ./intakes { Heading }
import ./outlooks { Outlook }
import ./stages { Past }
import ./state { State }
import ./track_record

// `counts` has a number for each of `Response.all`.
pub data MonthCounts { key month: YearMonth, counts: List<Int> }

pub data ReasonCount { key reason: Reason, people: Int }

// `is_too_far_ahead` says that its stage has no cases at all, though a nearer one has. `untold`
// is how many are still to be told their new joining date. `half_recorded` has each of the firm's
// intakes whose outcomes are only partly recorded.
pub data Breakdown {
  outlook: Outlook,
  untold: Int,
  half_recorded: List<Heading>,
  is_too_far_ahead: Bool,
  min_cases: Int,
  groups: List<Group>,
  months: List<MonthCounts>,
  reasons: List<ReasonCount>,
  hindsight: Hindsight?,
  track_record: List<track_record.Row>,
}

export query of_intake(staff: Staff, db: State, now: Now, id: Text) -> Breakdown {
  // Someone who adds up the workings gets the forecast above them, and the unknown patterns have
  // just the people whom it keeps out as unknown.
  claim if succeeds {
    total = result.outlook.forecast
    total.expected == total.joined * one_head + groups.expected_of(result.groups)
      and total.counted == groups.counted_of(result.groups)
      and total.unknown == groups.unknown_of(result.groups)
  }

  // A group is unknown exactly when it shows fewer cases than the screen says that it needs.
  claim if succeeds {
    every group in result.groups {
      (group.rate.chance is none) == (group.rate.cases < result.min_cases)
    }
  }

  today = india.date(now)
  heading = Heading(db, id, access.intake(db, staff, id), today)
  (people, past) = (holders.in_intake(db, staff, id, today), holders.past(db, staff, today))
  (known, starts_on) = (past.rates_at(heading.stage), heading.plan.starts_on)
  timelines = people.map(it => it.timeline(starts_on))
  Breakdown {
    outlook: Outlook(db, staff, heading, people, known, today),
    untold: people.count(it => it.is_untold),
    half_recorded: intakes.headings(db, staff, today).filter(it => it.progress.is_half_recorded()),
    is_too_far_ahead: past.is_too_far_ahead(heading.stage),
    min_cases: known.min_cases,
    groups: groups.of(people.map(it => it.standing()), known),
    months: count_by_month(people),
    reasons: count_reasons(people),
    hindsight: look_back(heading, people, past),
    track_record: track_record.of(timelines, starts_on.year_month(), past, today.year_month()),
  }
}

// An intake's own outcomes are left out of the rates that it's judged by.
fn look_back(heading: Heading, people: [Holder], past: Past) -> Hindsight? {
  if not heading.progress.has_started { return none }
  known_then = past.rates_before(heading.plan.starts_on, :final)
  found = forecast.hindsight(people.map(it => it.standing()), known_then)
  if found.people > 0 { found } else { none }
}

fn count_by_month(people: [Holder]) -> List<MonthCounts> {
  var counts = Map<YearMonth, List<Int>>()
  for entry in people.flat_map(it => it.trail) {
    counts.get_or_insert(entry.month, List.filled(Response.all.size, 0))[Int(entry.response)] += 1
  }

  counts.keys().sorted().map(month => MonthCounts { month, counts: counts[month] })
}

// The reasons in people's newest replies, the commonest first.
fn count_reasons(people: [Holder]) -> List<ReasonCount> {
  given = people.filter_map(it => it.newest_reply()?.reason)
  Reason.all
    .map(reason => ReasonCount { reason, people: given.count(it => it == reason) })
    .filter(it => it.people > 0)
    .sorted_by(it => -it.people)
}

// What an intake's forecast was as each month began, going by today's records.
import fields
import time { YearMonth }
import ./forecast
import ./rates { Standing }
import ./responses
import ./stages { Past, Timeline }

// `expected` is in millionths, and none if nobody is counted. `joined` is how many of those counted
// did join, and none until one of the intake's outcomes is recorded.
pub data Row {
  key month: YearMonth,
  months_to_go: Int,
  counted: Int,
  unknown: Int,
  expected: Int?,
  joined: Int?,
}

pub Row is fields.Fields

// `people` are the intake's, which joins in `joining`. The oldest row comes first.
pub fn of(people: [Timeline], joining: YearMonth, past: Past, this_month: YearMonth) -> List<Row> {
  first_pattern = people.filter_map(it => it.trail.get(1)?.month).min() else return []
  first = first_pattern.plus_months(1) else return []
  first.through(min(this_month, joining)).map(month => row_for(month, people, joining, past))
}

fn row_for(month: YearMonth, people: [Timeline], joining: YearMonth, past: Past) -> Row {
  require month <= joining

  months_to_go = month.months_until(joining)
  known = past.rates_before(month.first_day(), :months_to_go(months_to_go))
  has_outcomes = people.any(it => it.outcome is not none)
  standings = people
    .map(it => Standing {
      pattern: responses.last_two_before(it.trail, month),
      outcome: it.outcome,
    })
    .filter(it => not has_outcomes or it.outcome is not none)
  total = forecast.of(standings.map(it => Standing { ..it, outcome: none }), known)
  Row {
    month,
    months_to_go,
    counted: total.counted,
    unknown: total.unknown,
    expected: if total.counted > 0 { total.expected } else { none },
    joined: if has_outcomes { forecast.hindsight(standings, known).joined } else { none },
  }
}

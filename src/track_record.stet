// What an intake's forecast was as each month began, going by today's records.
part track_record_lemmas

import fields
import time { YearMonth }
import ../share/answers { Pattern }
import ./rates { Rates }
import ./responses
import ./stages { Past, Timeline }

// `expected` is in millionths, and none if nobody is counted. `joined` is how many of those counted
// did join, and none until one of the intake's outcomes is recorded.
pub data Row {
  key month: YearMonth,
  months_to_go: Int,
  counted: Int,
  unknown: Int,
  expected: Int?,
  joined: Int?,
}

pub Row is fields.Fields

// `people` are the intake's, which joins in `joining`. The oldest row comes first.
pub fn of(people: [Timeline], joining: YearMonth, past: Past, this_month: YearMonth) -> List<Row> {
  // There's a row for each month that began with someone having two responses, up to this month or
  // the joining month, the oldest first.
  claim every month: YearMonth {
    result.any(it => it.month == month)
      == (month <= this_month and month <= joining and people.any(it => had_two_before(it, month)))
  }

  claim every i in 1..result.size { result[i - 1].month < result[i].month }
  claim every row in result { row == row_for(row.month, people, joining, past) }

  first = first_month(people) else return []
  responses.months_from(first, min(this_month, joining))
    .map(month => row_for(month, people, joining, past))
}

// The first that began with any of them having two responses.
fn first_month(people: [Timeline]) -> YearMonth? {
  claim every month: YearMonth {
    (result is some(first) and first <= month) == people.any(it => had_two_before(it, month))
  }

  (try people.filter_map(it => it.trail.get(1)?.month).min()).plus_months(1)
}

spec fn had_two_before(person: Timeline, month: YearMonth) -> Bool {
  person.trail.size >= 2 and person.trail[1].month < month
}

// The pattern that one of those people has in that month's row, or none if they're left out.
spec fn pattern_in(month: YearMonth, person: Timeline, has_outcomes: Bool) -> Pattern? {
  if has_outcomes and person.outcome is none { return none }
  responses.last_two(person.trail.filter(it => it.month < month))
}

// Whether a row's figures are those of these people, at these rates.
spec fn adds_up(row: Row, people: [Timeline], known: Rates) -> Bool {
  has_outcomes = people.any(it => it.outcome is not none)
  counted = people.count(it => chance_in(row.month, it, has_outcomes, known) is not none)
  expected = people.sum(it => chance_in(row.month, it, has_outcomes, known) else 0)
  joined = people.count(
    it => it.outcome == some(:joined) and chance_in(row.month, it, has_outcomes, known) is not none
  )
  row.counted == counted
    and row.unknown + counted
      == people.count(it => pattern_in(row.month, it, has_outcomes) is not none)
    and (if counted > 0 { row.expected == expected } else { row.expected is none })
    and (if has_outcomes { row.joined == joined } else { row.joined is none })
}

spec fn chance_in(month: YearMonth, person: Timeline, has_outcomes: Bool, known: Rates) -> Int? {
  known.chance(try pattern_in(month, person, has_outcomes))
}

fn row_for(month: YearMonth, people: [Timeline], joining: YearMonth, past: Past) -> Row {
  require month <= joining
  claim result.month == month and result.months_to_go == month.months_until(joining)
  spec stage = stages.Stage.months_to_go(month.months_until(joining))
  claim past.rates_before(month.first_day(), stage) returns _
  claim adds_up(result, people, past.rates_before(month.first_day(), stage))

  months_to_go = month.months_until(joining)
  known = past.rates_before(month.first_day(), :months_to_go(months_to_go))
  has_outcomes = people.any(it => it.outcome is not none)
  var counted = 0, unknown = 0, expected = 0, joined = 0
  for done, person in people {
    invariant counted
      == people[..done].count(it => chance_in(month, it, has_outcomes, known) is not none)
    invariant expected == people[..done].sum(it => chance_in(month, it, has_outcomes, known) else 0)
    invariant unknown + counted
      == people[..done].count(it => pattern_in(month, it, has_outcomes) is not none)
    invariant joined == people[..done].count(
      it => it.outcome == some(:joined) and chance_in(month, it, has_outcomes, known) is not none
    )

    if has_outcomes and person.outcome is none { continue }
    pattern = responses.last_two_before(person.trail, month) else continue
    if known.chance(pattern) is some(chance) {
      counted += 1
      expected += chance
      if person.outcome == some(:joined) { joined += 1 }
    } else {
      unknown += 1
    }
  }

  Row {
    month,
    months_to_go,
    counted,
    unknown,
    expected: if counted > 0 { expected } else { none },
    joined: if has_outcomes { joined } else { none },
  }
}

spec fn agree_before(month: YearMonth, a: Timeline, b: Timeline) -> Bool {
  a.joins_on == b.joins_on
    and a.outcome == b.outcome
    and a.trail.filter(it => it.month < month) == b.trail.filter(it => it.month < month)
}

// A row is the same whatever anyone responded in its month or later, and whatever became of the
// intakes that hadn't started before it.
pub proof fn a_row_never_sees_ahead(
  month: YearMonth,
  joining: YearMonth,
  a: [Timeline],
  b: [Timeline],
  past_a: Past,
  past_b: Past,
) {
  require month <= joining, past_a.min_cases == past_b.min_cases
  require a.size == b.size, every i in 0..a.size { agree_before(month, a[i], b[i]) }
  require past_a.people.size == past_b.people.size
  require every i in 0..past_a.people.size {
    agree_before(month, past_a.people[i], past_b.people[i])
      or month.first_day() <= min(past_a.people[i].joins_on, past_b.people[i].joins_on)
  }

  claim if row_for(month, a, joining, past_a) returns row_a
      and row_for(month, b, joining, past_b) returns row_b {
    row_a == row_b
  }

  months = month.months_until(joining)
  if row_for(month, a, joining, past_a) returns row_a
      and row_for(month, b, joining, past_b) returns row_b
      and past_a.rates_before(month.first_day(), :months_to_go(months)) returns known_a
      and past_b.rates_before(month.first_day(), :months_to_go(months)) returns known_b {
    prove every pattern: Pattern { known_a.chance(pattern) == known_b.chance(pattern) } by {
      same_cases(month, past_a.people, past_b.people, months, pattern)
    }

    prove a.any(it => it.outcome is not none) == b.any(it => it.outcome is not none)
    same_figures(month, a, b, a.any(it => it.outcome is not none), known_a, known_b)
    prove row_a == row_b
  }
}

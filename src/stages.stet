// What earlier graduates had said when they were as far from joining as an intake is now.
import time { Date, YearMonth }
import ../share/answers { Outcome }
import ./rates { MinCases, Rates, Standing }
import ./responses { MonthResponse }

pub type Stage = final | months_to_go(Size)

pub table Stage.months(self) -> Size? {
  :final                => none
  :months_to_go(months) => months
}

// The stage of an intake that joins on that day.
pub fn of(starts_on: Date, today: Date) -> Stage {
  claim (result is :final) == (starts_on <= today)
  claim if result is :months_to_go(months) {
    months == (Int(starts_on.year) - today.year) * 12 + Int(starts_on.month) - today.month
  }

  if starts_on <= today { return :final }
  :months_to_go(today.year_month().months_until(starts_on.year_month()))
}

// One graduate's responses, the oldest first, and what came of them.
pub data Timeline { trail: List<MonthResponse>, joins_on: Date, outcome: Outcome? }

// The responses that a case at that stage may be taken from.
pub spec fn Timeline.seen_at(self, stage: Stage) -> [MonthResponse] {
  :months_to_go(months) = stage else return @trail
  @trail.filter(it => it.month.months_until(@joins_on.year_month()) > months)
}

fn Timeline.standing_at(self, stage: Stage) -> Standing {
  claim result.pattern == responses.last_two(@seen_at(stage)) and result.outcome == @outcome

  pattern = match stage {
    :final => responses.last_two(@trail)
    :months_to_go(months) => match @joins_on.year_month().plus_months(-months) {
      some(month) => responses.last_two_before(@trail, month)
      none => none  // That's before the calendar begins.
    }
  }

  Standing { pattern, outcome: @outcome }
}

// The graduates whom rates are learned from.
pub data Past { people: List<Timeline>, min_cases: MinCases }

pub fn Past.rates_at(self, stage: Stage) -> Rates {
  rates.learn(@people.map(it => it.standing_at(stage)), @min_cases)
}

// This learns only from those whose joining date was before that day.
pub fn Past.rates_before(self, day: Date, stage: Stage) -> Rates {
  earlier = @people.filter_map(it => if it.joins_on < day { it.standing_at(stage) } else { none })
  rates.learn(earlier, @min_cases)
}

// Many intakes can share a stage, so this learns each only once.
pub fn Past.rates_at_each(self, wanted: [Stage]) -> Map<Stage, Rates> {
  var known = Map<Stage, Rates>()
  for stage in wanted {
    if not known.has(stage) { known[stage] = @rates_at(stage) }
  }

  known
}

// A case at any stage is also a final one, so no other nearer stage has to be tried.
pub fn Past.is_too_far_ahead(self, stage: Stage) -> Bool {
  not @has_case(stage) and @has_case(:final)
}

fn Past.has_case(self, stage: Stage) -> Bool {
  @people.any(it => it.outcome is not none and it.standing_at(stage).pattern is not none)
}

// The most months to go at which anyone is a case, or none if there are only final ones, or none.
pub fn Past.furthest(self) -> Size? { @people.filter_map(it => it.furthest_as_case()).max() }

fn Timeline.furthest_as_case(self) -> Size? {
  if @outcome is none { return none }
  second = try @trail.get(1)
  Size.of(second.month.months_until(@joins_on.year_month()) - 1)
}

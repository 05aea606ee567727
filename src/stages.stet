// What earlier graduates had said when they were as far from joining as an intake is now.
import time { Date, YearMonth }
import ../share/answers { Outcome, Pattern }
import ./rates { MinCases, Rates, Standing }
import ./responses { MonthResponse }

pub type Stage = final | months_to_go(Size)

pub table Stage.months(self) -> Size? {
  :final                => none
  :months_to_go(months) => months
}

// The stage of an intake that joins on that day.
pub fn of(starts_on: Date, today: Date) -> Stage {
  claim (result is :final) == (starts_on <= today)
  claim if result is :months_to_go(months) {
    months == (Int(starts_on.year) - today.year) * 12 + Int(starts_on.month) - today.month
  }

  if starts_on <= today { return :final }
  :months_to_go(today.year_month().months_until(starts_on.year_month()))
}

// One graduate's responses, the oldest first, and what came of them.
pub data Timeline { trail: List<MonthResponse>, joins_on: Date, outcome: Outcome? }

// The responses that a case at that stage may be taken from.
pub spec fn Timeline.seen_at(self, stage: Stage) -> [MonthResponse] {
  :months_to_go(months) = stage else return @trail
  @trail.filter(it => it.month.months_until(@joins_on.year_month()) > months)
}

fn Timeline.standing_at(self, stage: Stage) -> Standing {
  claim result.pattern == responses.last_two(@seen_at(stage)) and result.outcome == @outcome

  pattern = match stage {
    :final => responses.last_two(@trail)
    :months_to_go(months) => match @joins_on.year_month().plus_months(-months) {
      some(month) => responses.last_two_before(@trail, month)
      none => none  // That's before the calendar begins.
    }
  }

  Standing { pattern, outcome: @outcome }
}

// The graduates whom rates are learned from.
pub data Past { people: List<Timeline>, min_cases: MinCases }

pub spec fn Timeline.is_case(self, stage: Stage, pattern: Pattern) -> Bool {
  @outcome is not none and responses.last_two(@seen_at(stage)) == pattern
}

// Whether those rates count each of these people who's a case at that stage, and nobody else.
pub spec fn Past.teaches(self, known: Rates, stage: Stage, is_used: fn(Timeline) -> Bool) -> Bool {
  known.min_cases == @min_cases and every pattern: Pattern {
    known.tally(pattern).cases == @people.count(it => is_used(it) and it.is_case(stage, pattern))
      and known.tally(pattern).joined == @people.count(
        it => is_used(it) and it.is_case(stage, pattern) and it.outcome == some(:joined)
      )
  }
}

pub fn Past.rates_at(self, stage: Stage) -> Rates {
  claim @teaches(result, stage, _ => true)

  // No number of cases at another stage makes a pattern known at this one.
  claim every pattern: Pattern {
    (result.chance(pattern) is none)
      == (@people.count(it => it.is_case(stage, pattern)) < @min_cases)
  }

  rates.learn(@people.map(it => it.standing_at(stage)), @min_cases)
}

// This learns only from those whose joining date was before that day.
pub fn Past.rates_before(self, day: Date, stage: Stage) -> Rates {
  claim @teaches(result, stage, it => it.joins_on < day)

  var earlier = List<Standing>()
  for person in @people {
    if person.joins_on < day { earlier.push(person.standing_at(stage)) }
  }

  rates.learn(earlier, @min_cases)
}

// Many intakes can share a stage, so this learns each only once.
pub fn Past.rates_at_each(self, wanted: [Stage]) -> Map<Stage, Rates> {
  claim every stage in wanted {
    result.get(stage) is some(known) and @teaches(known, stage, _ => true)
  }

  var known = Map<Stage, Rates>()
  for done, stage in wanted {
    invariant every other in wanted[..done] { known.has(other) }
    invariant every other, learned in known { @teaches(learned, other, _ => true) }

    if not known.has(stage) { known[stage] = @rates_at(stage) }
  }

  known
}

// A case at any stage is also a final one, so no other nearer stage has to be tried.
pub fn Past.is_too_far_ahead(self, stage: Stage) -> Bool {
  not @has_case(stage) and @has_case(:final)
}

fn Past.has_case(self, stage: Stage) -> Bool {
  @people.any(it => it.outcome is not none and it.standing_at(stage).pattern is not none)
}

// The most months to go at which anyone is a case, or none if no case comes before the final stage.
pub fn Past.furthest(self) -> Size? { @people.filter_map(it => it.furthest_as_case()).max() }

fn Timeline.furthest_as_case(self) -> Size? {
  if @outcome is none { return none }
  second = try @trail.get(1)
  Size.of(second.month.months_until(@joins_on.year_month()) - 1)
}

// Whatever earlier graduates said, or left unsaid, once they had that many months to go, the rates
// for that stage are the same.
pub proof fn later_responses_change_no_rate(a: Past, b: Past, months: Size, pattern: Pattern) {
  require a.min_cases == b.min_cases, a.people.size == b.people.size
  require every i in 0..a.people.size {
    a.people[i].outcome == b.people[i].outcome
      and a.people[i].seen_at(:months_to_go(months)) == b.people[i].seen_at(:months_to_go(months))
  }

  claim a.rates_at(:months_to_go(months)).chance(pattern)
    == b.rates_at(:months_to_go(months)).chance(pattern)
}

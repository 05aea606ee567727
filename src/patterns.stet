// Every pattern's past cases at one stage, and how many are enough.
import calls { Edit }
import server/backend { Now, Staff, Tx }
import ../share/answers { Pattern, Response }
import ../share/india
import ./access
import ./holders
import ./rates { MinCases, Rates }
import ./roles
import ./stages { Stage }
import ./state { State }

// `chance` is none for a pattern that's unknown.
pub data PatternRate { pattern: Pattern, cases: Int, joined: Int, chance: Int? }

pub fn PatternRate.new(known: Rates, pattern: Pattern) -> PatternRate {
  past = known.tally(pattern)
  PatternRate { pattern, cases: past.cases, joined: past.joined, chance: known.chance(pattern) }
}

// `furthest` is the most months to go that are on offer, and none if only the final stage is.
pub data RateTable { rates: List<PatternRate>, min_cases: MinCases, furthest: Size? }

export query all(staff: Staff, db: State, now: Now, stage: Stage) -> RateTable {
  today = india.date(now)
  past = holders.past(db, staff, today)
  known = past.rates_at(stage)
  in_use = access.intakes(db, staff).map(((_, intake)) => stages.of(intake.starts_on, today))
  RateTable {
    rates: answers.all_patterns().map(pattern => PatternRate(known, pattern)),
    min_cases: known.min_cases,
    furthest: (in_use.map(it => it.months()) + [past.furthest()]).filter_map(it => it).max(),
  }
}

export mutation set_min_cases(
  _: Staff,
  edit db: State,
  edit tx: Tx,
  min_cases: Edit<MinCases>,
) -> MinCases {
  roles.check_at_least(tx.role, :admin)
  db.min_cases = min_cases.over(db.min_cases)
  db.min_cases
}

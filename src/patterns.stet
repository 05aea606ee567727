// Every pattern's past cases, and how many are enough.
import calls { Edit }
import server/backend { Now, Staff, Tx }
import ../share/answers { Pattern, Response }
import ../share/india
import ./holders
import ./rates { MinCases, Rates }
import ./roles
import ./state { State }

// `chance` is none for a pattern that's unknown.
pub data PatternRate { pattern: Pattern, cases: Int, joined: Int, chance: Int? }

pub fn PatternRate.new(known: Rates, pattern: Pattern) -> PatternRate {
  past = known.tally(pattern)
  PatternRate { pattern, cases: past.cases, joined: past.joined, chance: known.chance(pattern) }
}

pub data RateTable { rates: List<PatternRate>, min_cases: MinCases }

export query all(staff: Staff, db: State, now: Now) -> RateTable {
  known = holders.learn_rates(db, staff, india.date(now))
  RateTable {
    rates: answers.all_patterns().map(pattern => PatternRate(known, pattern)),
    min_cases: known.min_cases,
  }
}

export mutation set_min_cases(
  _: Staff,
  edit db: State,
  edit tx: Tx,
  min_cases: Edit<MinCases>,
) -> MinCases {
  roles.check_at_least(tx.role, :admin)
  db.min_cases = min_cases.over(db.min_cases)
  db.min_cases
}

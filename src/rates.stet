// Each pattern's joining rate, from what earlier graduates did.
import ../share/answers { Outcome, Pattern }
import ../share/heads { one_head }

// All that a forecast knows about a person.
pub data Standing { pattern: Pattern?, outcome: Outcome? }

pub data Tally { cases: Size = 0, joined: Size = 0 } where joined <= cases

// The expected share of one person who'll join, in millionths.
pub type Chance = Int where 0 <= it <= one_head

pub type MinCases = Int where 3 <= it <= 500, "Choose a number from 3 to 500."

pub type Rates { tallies: Map<Pattern, Tally>, pub readonly min_cases: MinCases }

pub fn learn(people: [Standing], min_cases: MinCases) -> Rates {
  claim result.min_cases == min_cases

  // Only people whose outcome is recorded are cases, and only for their own pattern.
  claim every pattern: Pattern {
    result.tally(pattern).cases
        == people.count(it => it.pattern == pattern and it.outcome is not none)
      and result.tally(pattern).joined
        == people.count(it => it.pattern == pattern and it.outcome == some(:joined))
  }

  var rates = Rates { tallies: Map(), min_cases }
  for done, person in people {
    invariant every pattern: Pattern {
      rates.tally(pattern).cases
          == people[..done].count(it => it.pattern == pattern and it.outcome is not none)
        and rates.tally(pattern).joined
          == people[..done].count(it => it.pattern == pattern and it.outcome == some(:joined))
    }

    (some(pattern), some(outcome)) = (person.pattern, person.outcome) else continue
    so_far = rates.tally(pattern)
    joined = if outcome is :joined { so_far.joined + 1 } else { so_far.joined }
    rates.tallies[pattern] = Tally { cases: so_far.cases + 1, joined }
  }

  rates
}

pub fn Rates.tally(self, pattern: Pattern) -> Tally { @tallies.get(pattern) else Tally {} }

// Returns none if the pattern has too few past cases.
pub fn Rates.chance(self, pattern: Pattern) -> Chance? {
  spec past = @tally(pattern)
  claim (result is none) == (past.cases < @min_cases)

  // It's the share who joined, rounded up by less than a millionth.
  claim if result is some(chance) {
    (chance - 1) * past.cases < past.joined * one_head <= chance * past.cases
  }

  Tally { cases, joined } = @tally(pattern)
  if cases < @min_cases { return none }
  (joined * one_head).ceil_div(cases)
}

// A graduate whose outcome isn't recorded can't raise or lower any rate, whatever they've said.
pub proof fn the_unrecorded_change_no_rate(
  people: [Standing],
  with_one_more: [Standing],
  theirs: Pattern?,
  min_cases: MinCases,
  pattern: Pattern,
) {
  require with_one_more == people + [Standing { pattern: theirs, outcome: none }]
  claim learn(with_one_more, min_cases).chance(pattern) == learn(people, min_cases).chance(pattern)
}

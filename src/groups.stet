// The groups in an intake's workings, which have to add up to its forecast.
part groups_lemmas

import ../share/answers { Pattern }
import ../share/heads { one_head }
import ./forecast
import ./patterns { PatternRate }
import ./rates { Rates, Standing }

// The people in the intake who have one pattern, and whose outcome is still to come.
pub data Group { rate: PatternRate, people: Int }

spec fn size_of(people: [Standing], pattern: Pattern) -> Int {
  people.count(it => it.outcome is none and it.pattern == pattern)
}

pub spec fn expected_of(groups: [Group]) -> Int {
  groups.sum(it => it.people * (it.rate.chance else 0))
}

pub spec fn counted_of(groups: [Group]) -> Int {
  groups.sum(it => if it.rate.chance is none { 0 } else { it.people })
}

pub spec fn unknown_of(groups: [Group]) -> Int {
  groups.sum(it => if it.rate.chance is none { it.people } else { 0 })
}

pub fn of(people: [Standing], known: Rates) -> List<Group> {
  // Each pattern that someone has is listed once, with just those people and its own rate.
  claim every pattern: Pattern {
    result.count(it => it.rate.pattern == pattern) == min(1, size_of(people, pattern))
  }

  claim every group in result {
    group.people == size_of(people, group.rate.pattern)
      and group.rate.cases == known.tally(group.rate.pattern).cases
      and group.rate.joined == known.tally(group.rate.pattern).joined
      and group.rate.chance == known.chance(group.rate.pattern)
  }

  // They add up to what forecast.stet claims of each person.
  claim people.sum(it => forecast.share_of(known, it))
    == people.count(it => it.outcome == some(:joined)) * one_head + expected_of(result)
  claim people.count(it => forecast.is_counted(known, it)) == counted_of(result)
  claim people.count(it => forecast.is_unknown(known, it)) == unknown_of(result)

  (sizes, all) = (forecast.by_pattern(people), answers.all_patterns())
  var groups = List<Group>()
  for done, pattern in all {
    invariant every other: Pattern {
      groups.count(it => it.rate.pattern == other)
        == if size_of(people, other) == 0 { 0 } else { all[..done].count(it => it == other) }
    }

    invariant expected_of(groups)
      == all[..done].sum(it => size_of(people, it) * weight(known, it, :expected))
    invariant counted_of(groups)
      == all[..done].sum(it => size_of(people, it) * weight(known, it, :counted))
    invariant unknown_of(groups)
      == all[..done].sum(it => size_of(people, it) * weight(known, it, :unknown))

    size = sizes.get(pattern) else continue
    groups.push(Group { rate: PatternRate(known, pattern), people: size })
  }

  proof totals_by_groups(people, known, all)
  groups
}

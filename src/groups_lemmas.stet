// The steps that prove the claims in groups.stet. None of this is built.
part of groups

type Total = expected | counted | unknown

// What one person with this pattern adds to a total.
spec fn weight(known: Rates, pattern: Pattern, total: Total) -> Int {
  match total {
    :expected => known.chance(pattern) else 0
    :counted => if known.tally(pattern).cases < known.min_cases { 0 } else { 1 }
    :unknown => if known.tally(pattern).cases < known.min_cases { 1 } else { 0 }
  }
}

proof fn totals_by_groups(people: [Standing], known: Rates, all: [Pattern]) {
  require every pattern: Pattern { all.count(it => it == pattern) == 1 }
  claim people.sum(it => forecast.share_of(known, it))
    == people.count(it => it.outcome == some(:joined)) * one_head
      + all.sum(it => size_of(people, it) * weight(known, it, :expected))
  claim people.count(it => forecast.is_counted(known, it))
    == all.sum(it => size_of(people, it) * weight(known, it, :counted))
  claim people.count(it => forecast.is_unknown(known, it))
    == all.sum(it => size_of(people, it) * weight(known, it, :unknown))

  person = people.last() else return
  rest = people[..people.size - 1]
  totals_by_groups(rest, known, all)
  one_more(rest, person, people, all, it => weight(known, it, :expected))
  one_more(rest, person, people, all, it => weight(known, it, :counted))
  one_more(rest, person, people, all, it => weight(known, it, :unknown))
}

// One more person adds their pattern's weight, for each time that it's listed.
proof fn one_more(
  rest: [Standing],
  person: Standing,
  people: [Standing],
  all: [Pattern],
  weight_of: fn(Pattern) -> Int,
) {
  require people == rest + [person]
  claim all.sum(pattern => size_of(people, pattern) * weight_of(pattern))
    == all.sum(pattern => size_of(rest, pattern) * weight_of(pattern))
      + if person.outcome is none and person.pattern is some(theirs) {
        all.count(it => it == theirs) * weight_of(theirs)
      } else {
        0
      }

  last = all.last() else return
  one_more(rest, person, people, all[..all.size - 1], weight_of)
  prove size_of(people, last)
    == size_of(rest, last) + if person.outcome is none and person.pattern == last { 1 } else { 0 }
}

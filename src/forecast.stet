// How many of a group of graduates can be expected to arrive.
import ../share/answers { Pattern }
import ../share/heads { one_head }
import ./rates { Rates, Standing }

// Everyone is in exactly one of the five counts that follow `offers`. `counted` is those who are
// forecast by their pattern, and `expected` is in millionths of a person.
pub data Forecast {
  offers: Int = 0,
  joined: Int = 0,
  did_not_join: Int = 0,
  counted: Int = 0,
  unknown: Int = 0,
  too_new: Int = 0,
  expected: Int = 0,
}

// What the brief says that one person adds to a forecast.
pub spec fn share_of(known: Rates, person: Standing) -> Int {
  match (person.outcome, person.pattern) {
    (some(:joined), _) => one_head
    (none, some(pattern)) => known.chance(pattern) else 0
    else => 0
  }
}

pub spec fn is_counted(known: Rates, person: Standing) -> Bool {
  person.outcome is none
    and person.pattern is some(pattern)
    and known.tally(pattern).cases >= known.min_cases
}

pub spec fn is_unknown(known: Rates, person: Standing) -> Bool {
  person.outcome is none
    and person.pattern is some(pattern)
    and known.tally(pattern).cases < known.min_cases
}

pub fn of(people: [Standing], known: Rates) -> Forecast {
  claim result.expected == people.sum(it => share_of(known, it))
  claim result.counted == people.count(it => is_counted(known, it))
  claim result.unknown == people.count(it => is_unknown(known, it))
  claim result.too_new == people.count(it => it.outcome is none and it.pattern is none)
  claim result.joined == people.count(it => it.outcome == some(:joined))
  claim result.did_not_join == people.count(it => it.outcome == some(:did_not_join))

  // Nobody is lost or counted twice.
  claim result.offers == people.size
  claim result.offers
    == result.joined + result.did_not_join + result.counted + result.unknown + result.too_new

  // The firm is never told to expect fewer than have joined, or anyone who's kept out.
  claim result.joined * one_head <= result.expected <= (result.joined + result.counted) * one_head

  var total = Forecast {}
  for person in people {
    total.offers += 1
    match (person.outcome, person.pattern) {
      (some(:joined), _) => {
        total.joined += 1
        total.expected += one_head
      }
      (some(:did_not_join), _) => total.did_not_join += 1
      (none, none) => total.too_new += 1
      (none, some(pattern)) => if known.chance(pattern) is some(chance) {
        total.counted += 1
        total.expected += chance
      } else {
        total.unknown += 1
      }
    }
  }

  total
}

// How many people have each pattern, of those whose outcome is still to come.
pub fn by_pattern(people: [Standing]) -> Map<Pattern, Int> {
  claim every pattern: Pattern {
    size = people.count(it => it.outcome is none and it.pattern == pattern)
    result.get(pattern) == if size == 0 { none } else { some(size) }
  }

  var groups = Map<Pattern, Int>()
  for person in people {
    if person.outcome is none and person.pattern is some(pattern) {
      groups.get_or_insert(pattern, 0) += 1
    }
  }

  groups
}

// How a forecast would have done, for the people whom it could count and whose outcome is known.
pub data Hindsight { people: Int, expected: Int, joined: Int }

pub fn hindsight(people: [Standing], known_then: Rates) -> Hindsight {
  judged = people.filter(it => {
    it.outcome is not none
      and it.pattern is some(pattern)
      and known_then.chance(pattern) is not none
  })

  as_they_stood = judged.map(it => Standing { pattern: it.pattern, outcome: none })
  Hindsight {
    people: judged.size,
    expected: of(as_they_stood, known_then).expected,
    joined: judged.count(it => it.outcome == some(:joined)),
  }
}

pub data Range { low: Int, high: Int }

// Nine results in ten fall within this many standard deviations of a normal distribution's mean.
const nine_in_ten = 1.645

// Where about nine results in ten would fall, if these people behave as earlier ones did.
pub fn likely_range(people: [Standing], known: Rates) -> Range {
  var variance = 0.0
  for pattern, size in by_pattern(people) {
    if known.chance(pattern) is not none { variance += variance_of(size, known.tally(pattern)) }
  }

  total = of(people, known)
  (middle, margin) = (F64(total.expected) / F64(one_head), nine_in_ten * variance.sqrt())
  (fewest, most) = (total.joined, total.joined + total.counted)
  Range {
    low: (middle - margin).round().to_int_clamped(fewest, most),
    high: (middle + margin).round().to_int_clamped(fewest, most),
  }
}

// A beta-binomial's variance, which allows for chance and also for doubt about the rate itself. So
// ten out of ten isn't taken for a certainty.
fn variance_of(size: Int, past: rates.Tally) -> F64 {
  weight = F64(past.cases + 2)
  rate = F64(past.joined + 1) / weight
  F64(size) * rate * (1.0 - rate) * (weight + F64(size)) / (weight + 1.0)
}

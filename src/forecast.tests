import random { Rng }
import ../share/answers { Outcome }

const steady = Pattern { earlier: :certain, latest: :certain }
const cooling = Pattern { earlier: :certain, latest: :wavering }
const warming = Pattern { earlier: :wavering, latest: :certain }

fn several(count: Int, pattern: Pattern?, outcome: Outcome? = none) -> List<Standing> {
  List.filled(count, Standing { pattern, outcome })
}

fn past(pattern: Pattern, joined: Int, out_of: Int) -> List<Standing> {
  several(joined, pattern, :joined) + several(out_of - joined, pattern, :did_not_join)
}

test "a rate leaves out people with no outcome, and tells the order of two responses apart" {
  known = rates.learn(past(cooling, 1, 4) + several(50, cooling) + past(warming, 3, 4), 4)
  expect known.chance(cooling) == 250_000 and known.chance(warming) == 750_000
}

test "a pattern is known from exactly the least number of cases" {
  expect rates.learn(past(steady, 9, 9) + several(5, steady), 10).chance(steady) is none
  expect rates.learn(past(steady, 9, 10), 10).chance(steady) == 900_000
  expect rates.learn(past(steady, 0, 10), 10).chance(steady) == 0
}

test "a forecast adds up the known patterns and those who joined, and lists the rest" {
  known = rates.learn(past(steady, 9, 10) + past(cooling, 5, 20) + past(warming, 9, 9), 10)
  people = several(20, steady)
    + several(6, cooling)
    + several(4, warming)
    + several(3, none)
    + past(warming, 2, 3)
  expect of(people, known) == Forecast {
    offers: 36,
    joined: 2,
    did_not_join: 1,
    counted: 26,
    unknown: 4,
    too_new: 3,
    expected: 21_500_000,
  }
}

test "with no history nothing is forecast, and with nobody there's nothing to forecast" {
  known = rates.learn([], 10)
  expect of(several(5, steady), known) == Forecast { offers: 5, unknown: 5 }
  expect of([], known) == Forecast {} and likely_range([], known) == Range { low: 0, high: 0 }
}

test "the range is wider when there are fewer past cases" {
  // The variances are 100 × ¼ × 112 ÷ 13 and 100 × ¼ × 1,102 ÷ 1,003.
  people = several(100, steady)
  expect likely_range(people, rates.learn(past(steady, 5, 10), 10)) == Range { low: 26, high: 74 }
  expect likely_range(people, rates.learn(past(steady, 500, 1_000), 10))
    == Range { low: 41, high: 59 }
}

test "the range has the forecast in it, and stays among what can happen" (
  joined: u8,
  missed: u8,
  people: List<Standing>,
  steady_count: u8,
) {
  known = rates.learn(past(steady, joined, Int(joined) + missed) + people, 3)
  group = people + several(steady_count, steady)
  (total, range) = (of(group, known), likely_range(group, known))
  expect total.joined <= range.low <= heads.whole(total.expected) <= range.high
  expect range.high <= total.joined + total.counted
}

fn how_many_join(edit rng: Rng, people: Int, percent: Int) -> Int {
  var joined = 0
  for _ in 0..people {
    if rng.below(100) < percent { joined += 1 }
  }

  joined
}

// Each made-up firm has a true rate, by which its past cases and its next hundred graduates join.
test "over many firms, the range holds about nine results in ten" {
  cases = each(10, 200)
  var rng = random.new(1), within = 0
  for _ in 0..1_000 {
    percent = rng.below(101)
    known = rates.learn(past(steady, how_many_join(edit rng, cases, percent), cases), 10)
    range = likely_range(several(100, steady), known)
    if range.low <= how_many_join(edit rng, 100, percent) <= range.high { within += 1 }
  }

  expect 850 <= within <= 950
}

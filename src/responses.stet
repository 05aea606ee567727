// Works out someone's response to each month's check. Silence is never saved. It's read from the
// calendar, so no job has to run for it to count, and none can act on it.
part responses_lemmas

import time { Date, YearMonth }
import ../share/answers { Answer, Pattern, Response }

// Someone who had fewer days than this to answer isn't taken to have kept silent.
pub const fair_days = 7

// A time in which someone can answer. It includes `from`, and ends as `until` begins.
pub data Spell { from: Date, until: Date }

pub data MonthResponse { key month: YearMonth, response: Response }

// Whether the spells follow one another with no overlap, and none is still to begin.
pub spec fn are_in_order(spells: [Spell], today: Date) -> Bool {
  (every spell in spells { spell.from <= spell.until and spell.from <= today })
    and every j in 0..spells.size {
      every i in 0..j { spells[i].until <= spells[j].from }
    }
}

// `day` is a `Date.day_number`.
pub spec fn is_asked(spells: [Spell], day: Int) -> Bool {
  spells.any(it => it.from.day_number() <= day < it.until.day_number())
}

// Whether a month's check has closed, after at least seven days on which it could be answered. This
// goes day by day, where the code does sums.
pub spec fn had_its_chance(month: YearMonth, spells: [Spell], today: Date) -> Bool {
  (first, last) = (month.first_day().day_number(), month.last_day().day_number())
  range_list(first, last + 1).count(day => is_asked(spells, day)) >= 7
    and every day in first..=last {
      if is_asked(spells, day) { day < today.day_number() }
    }
}

// Someone's responses, the oldest first. `spells` are in order too.
pub fn trail(spells: [Spell], answers: Map<YearMonth, Answer>, today: Date) -> List<MonthResponse> {
  // Each month is there at most once, in order, and none is still to come.
  claim every j in 0..result.size {
    every i in 0..j { result[i].month < result[j].month }
  }

  claim every entry in result { entry.month <= today.year_month() }

  // A month has its answer if it was given one, and otherwise it's silence.
  claim every entry in result {
    entry.response == (answers.get(entry.month)?.response() else :silent)
  }

  // No answer is lost.
  claim every month, answer in answers {
    if spells.size > 0
        and spells[0].from.year_month() <= month <= today.year_month()
        and month <= spells[spells.size - 1].until.year_month() {
      result.has(MonthResponse { month, response: answer.response() })
    }
  }

  // The silences are exactly the unanswered months that have had their chance.
  claim if are_in_order(spells, today) {
    every month: YearMonth {
      result.has(MonthResponse { month, response: :silent })
        == (not answers.has(month) and had_its_chance(month, spells, today))
    }
  }

  prove every month: YearMonth {
    if are_in_order(spells, today) and had_its_chance(month, spells, today) {
      spells.size > 0
        and spells[0].from.year_month() <= month <= today.year_month()
        and month <= spells[spells.size - 1].until.year_month()
    }
  } by {
    chance_is_in_range(month, spells, today)
  }

  first = spells.first() else return []
  last_month = min(today.year_month(), spells[spells.size - 1].until.year_month())
  responses_to(months_from(first.from.year_month(), last_month), spells, answers, today)
}

pub fn months_from(first: YearMonth, last: YearMonth) -> List<YearMonth> {
  claim every month: YearMonth { result.has(month) == (first <= month <= last) }
  claim every j in 0..result.size {
    every i in 0..j { result[i] < result[j] }
  }

  months = first.through(last)
  prove every month: YearMonth {
    if first <= month <= last { months[first.months_until(month)] == month }
  }

  months
}

fn responses_to(
  months: [YearMonth],
  spells: [Spell],
  answers: Map<YearMonth, Answer>,
  today: Date,
) -> List<MonthResponse> {
  proved require every j in 0..months.size {
    every i in 0..j { months[i] < months[j] }
  }

  claim every j in 0..result.size {
    every i in 0..j { result[i].month < result[j].month }
  }

  claim every entry: MonthResponse {
    result.has(entry)
      == (months.has(entry.month)
        and response_to(entry.month, spells, answers.get(entry.month), today)
          == some(entry.response))
  }

  months.filter_map(month => {
    MonthResponse { month, response: try response_to(month, spells, answers.get(month), today) }
  })
}

// Returns none if the month has no response, or none yet.
pub fn response_to(month: YearMonth, spells: [Spell], answer: Answer?, today: Date) -> Response? {
  // Nobody is taken to have said what they didn't, and nothing that they said is lost.
  claim (result == some(:certain)) == (answer == some(:certain))
  claim (result == some(:wavering)) == (answer == some(:wavering))
  claim (result == some(:withdrawing)) == (answer == some(:withdrawing))

  // A month that someone can still answer isn't silence.
  claim if month == today.year_month() and spells.any(it => it.from <= today < it.until) {
    result != some(:silent)
  }

  claim if are_in_order(spells, today) and month <= today.year_month() {
    (result == some(:silent)) == (answer is none and had_its_chance(month, spells, today))
  }

  proof {
    if are_in_order(spells, today) and month <= today.year_month() {
      chance_by_sums(month, spells, today)
    }
  }

  if answer is some(given) { return given.response() }
  is_open = month == today.year_month() and spells.any(spell => today < spell.until)
  had_time = spells.sum(spell => spell.days_in(month)) >= fair_days
  if had_time and not is_open { :silent } else { none }
}

fn Spell.days_in(self, month: YearMonth) -> Int {
  start = max(@from.day_number(), month.first_day().day_number())
  end = min(@until.day_number(), month.last_day().day_number() + 1)
  max(0, end - start)
}

// Returns none for someone who hasn't two responses yet.
pub fn last_two(responses: [MonthResponse]) -> Pattern? {
  claim (result is none) == (responses.size < 2)
  claim if result is some(pattern) {
    pattern.earlier == responses[responses.size - 2].response
      and pattern.latest == responses[responses.size - 1].response
  }

  [.., earlier, latest] = responses else return none
  Pattern { earlier: earlier.response, latest: latest.response }
}

// The pattern that someone had as that month began.
pub fn last_two_before(responses: [MonthResponse], month: YearMonth) -> Pattern? {
  claim result == last_two(responses.filter(it => it.month < month))

  var earlier: Response? = none, latest: Response? = none
  for done, entry in responses {
    invariant ends_with(responses[..done].filter(it => it.month < month), earlier, latest)

    if entry.month < month { (earlier, latest) = (latest, some(entry.response)) }
  }

  Pattern { earlier: try earlier, latest: try latest }
}

// What's said or left unsaid in a month, or later, makes no difference to the responses before it.
pub proof fn later_answers_change_nothing_earlier(
  spells: [Spell],
  a: Map<YearMonth, Answer>,
  b: Map<YearMonth, Answer>,
  today: Date,
  month: YearMonth,
) {
  require every earlier: YearMonth {
    if earlier < month { a.get(earlier) == b.get(earlier) }
  }

  claim trail(spells, a, today).filter(it => it.month < month)
    == trail(spells, b, today).filter(it => it.month < month)

  if trail(spells, a, today) returns first and trail(spells, b, today) returns second {
    begin_alike(month, first, second)
  }
}

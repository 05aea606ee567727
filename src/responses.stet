// Works out someone's response to each month's check. Silence is never saved. It's read from the
// calendar, so no job has to run for it to count, and none can act on it.
import time { Date, YearMonth }
import ../share/answers { Answer, Pattern, Response }

// Someone who had fewer days than this to answer isn't taken to have kept silent.
pub const fair_days = 7

// A time in which someone can answer. It includes `from`, and ends as `until` begins.
pub data Spell { from: Date, until: Date }

pub data MonthResponse { key month: YearMonth, response: Response }

// Someone's responses, the oldest first. `spells` are in order too.
pub fn trail(spells: [Spell], answers: Map<YearMonth, Answer>, today: Date) -> List<MonthResponse> {
  first = spells.first() else return []
  last_day = min(today, spells[spells.size - 1].until)
  first.from.year_month().through(last_day.year_month()).filter_map(month => {
    MonthResponse { month, response: try response_to(month, spells, answers.get(month), today) }
  })
}

// Returns none if the month has no response, or none yet.
pub fn response_to(month: YearMonth, spells: [Spell], answer: Answer?, today: Date) -> Response? {
  // Nobody is taken to have said what they didn't, and nothing that they said is lost.
  claim (result == some(:certain)) == (answer == some(:certain))
  claim (result == some(:wavering)) == (answer == some(:wavering))
  claim (result == some(:withdrawing)) == (answer == some(:withdrawing))

  // A month that someone can still answer isn't silence.
  claim if month == today.year_month() and spells.any(it => it.from <= today < it.until) {
    result != some(:silent)
  }

  if answer is some(given) { return given.response() }
  is_open = month == today.year_month() and spells.any(spell => today < spell.until)
  had_time = spells.sum(spell => spell.days_in(month)) >= fair_days
  if had_time and not is_open { :silent } else { none }
}

fn Spell.days_in(self, month: YearMonth) -> Int {
  start = max(@from.day_number(), month.first_day().day_number())
  end = min(@until.day_number(), month.last_day().day_number() + 1)
  max(0, end - start)
}

// Returns none for someone who hasn't two responses yet.
pub fn last_two(responses: [MonthResponse]) -> Pattern? {
  claim (result is none) == (responses.size < 2)
  claim if result is some(pattern) {
    pattern.earlier == responses[responses.size - 2].response
      and pattern.latest == responses[responses.size - 1].response
  }

  [.., earlier, latest] = responses else return none
  Pattern { earlier: earlier.response, latest: latest.response }
}

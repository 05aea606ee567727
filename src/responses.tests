import ./helpers { day, spell }

// The trail as "3 certain, 4 silent", where each number is a month of 2027.
fn trail_on(today: Str, spells: [Spell], given: [(Int, Answer)] = []) -> Text {
  by_month = Map.of(given, ((month, answer)) => (YearMonth { year: 2027, month }, answer))
  trail(spells, by_month, day(today)).map(it => "{it.month.month} {it.response.name}").join(", ")
}

test "an unanswered month becomes silence when it ends, and not before" {
  spells = [spell("2027-03-01", "2027-09-01")]
  expect trail_on("2027-03-31", spells) == ""
  expect trail_on("2027-04-01", spells) == "3 silent"
  expect trail_on("2027-05-02", spells, [(3, :certain)]) == "3 certain, 4 silent"
}

test "an answer counts as soon as it's given" {
  spells = [spell("2027-03-01", "2027-09-01")]
  expect trail_on("2027-04-02", spells, [(4, :wavering)]) == "3 silent, 4 wavering"
}

test "silence takes at least seven days in which to answer" {
  expect trail_on("2027-04-01", [spell("2027-03-25", "2027-09-01")]) == "3 silent"
  expect trail_on("2027-04-01", [spell("2027-03-26", "2027-09-01")]) == ""
  expect trail_on("2027-04-01", [spell("2027-03-31", "2027-09-01")], [(3, :certain)]) == "3 certain"
  expect trail_on("2027-04-08", [spell("2027-03-01", "2027-04-08")]) == "3 silent, 4 silent"
  expect trail_on("2027-04-08", [spell("2027-03-01", "2027-04-07")]) == "3 silent"
}

test "the months after the joining date aren't silence" {
  spells = [spell("2027-03-01", "2027-05-01")]
  expect trail_on("2099-01-01", spells, [(3, :certain), (4, :certain)]) == "3 certain, 4 certain"
}

test "the months between a joining date and its being put off aren't silence" {
  spells = [spell("2027-03-01", "2027-04-01"), spell("2027-06-10", "2027-09-01")]
  expect trail_on("2027-07-15", spells, [(3, :certain)]) == "3 certain, 6 silent"
}

test "a pattern is the last two responses, across a new year too" {
  responses = trail(
    [spell("2026-11-02", "2027-07-05")],
    Map.of([YearMonth { year: 2027, month: 1 }], month => (month, Answer.wavering)),
    day("2027-01-08"),
  )

  expect responses.size == 3
  expect last_two(responses) == Pattern { earlier: :silent, latest: :wavering }
  expect last_two(responses[..1]) is none
}

fn after(days: Int) -> Date {
  day("2027-01-01").plus_days(days) else panic("that's a date")
}

test "silence matches a count of the days, one by one" (gaps: [u8; 4], elapsed: u16) {
  ends = List.filled_by(4, i => gaps[..i + 1].sum(gap => Int(gap) % 70))
  spells = [0, 2].map(i => Spell { from: after(ends[i]), until: after(ends[i + 1]) })
  today = after(ends[2] + Int(elapsed) % 150)

  var open_days = Map<YearMonth, List<Date>>()
  for date in after(0).through(after(300)) {
    if spells.any(it => it.from <= date < it.until) {
      open_days.get_or_insert(date.year_month(), []).push(date)
    }
  }

  silent_months = open_days.keys().filter(month => {
    dates = open_days.get(month) else panic("that's a key")
    dates.size >= 7 and dates.all(date => date < today)
  })

  expect trail(spells, Map(), today).map(it => it.month) == silent_months
}

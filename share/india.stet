// The firm's calendar. A month's check opens and closes at midnight in India, wherever the server
// or the graduate happens to be.
import time { Date, YearMonth }
import zone

// India's clocks don't change in summer.
const ahead_of_utc = 330m

pub fn date(moment: Moment) -> Date {
  // A date begins at 18:30 UTC on the day before it.
  claim if 0 <= moment.ms() < time.max_millis - 86_400_000 {
    begins = (result.day_number() - 1) * 86_400_000 + (18 * 60 + 30) * 60_000
    begins <= moment.ms() < begins + 86_400_000
  }

  time.date(moment + ahead_of_utc)
}

// The moment at which the next month begins.
pub fn end_of(month: YearMonth) -> Moment { month.last_day().start_of_day() + 24h - ahead_of_utc }

// A date as mails and refusals give it, such as "5 July 2027".
pub fn in_words(day: Date) -> Text { zone.format("%-d %B %Y", day.start_of_day()) }

test "a month ends at midnight in India" {
  last_second = time.parse("2027-03-31T18:29:59Z") else panic("that's a time")
  expect "{date(last_second)}" == "2027-03-31" and "{date(last_second + 1s)}" == "2027-04-01"
  expect end_of(date(last_second).year_month()) == last_second + 1s
}

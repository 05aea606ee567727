// The steps that prove the claims in track_record.stet. None of this is built.
part of track_record

// Someone who joined before a month has only responses from before it in any of their cases.
proof fn seen_before(
  month: YearMonth,
  trail: [responses.MonthResponse],
  joined_in: YearMonth,
  months: Size,
) {
  require joined_in < month
  claim trail.filter(it => it.month.months_until(joined_in) > months)
    == trail.filter(it => it.month < month).filter(it => it.month.months_until(joined_in) > months)

  if trail.size > 0 {
    seen_before(month, trail[..trail.size - 1], joined_in, months)
  }
}

proof fn same_cases(
  month: YearMonth,
  a: [Timeline],
  b: [Timeline],
  months: Size,
  pattern: Pattern,
) {
  require a.size == b.size
  require every i in 0..a.size {
    agree_before(month, a[i], b[i]) or month.first_day() <= min(a[i].joins_on, b[i].joins_on)
  }

  claim a.count(
    it => it.joins_on < month.first_day() and it.is_case(:months_to_go(months), pattern)
  ) == b.count(it => it.joins_on < month.first_day() and it.is_case(:months_to_go(months), pattern))
  claim a.count(
    it => it.joins_on < month.first_day()
      and it.is_case(:months_to_go(months), pattern)
      and it.outcome == some(:joined)
  )
    == b.count(
      it => it.joins_on < month.first_day()
        and it.is_case(:months_to_go(months), pattern)
        and it.outcome == some(:joined)
    )

  if a.size == 0 { return }
  last = a.size - 1
  same_cases(month, a[..last], b[..last], months, pattern)
  if a[last].joins_on < month.first_day() {
    seen_before(month, a[last].trail, a[last].joins_on.year_month(), months)
    seen_before(month, b[last].trail, b[last].joins_on.year_month(), months)
    prove a[last].seen_at(:months_to_go(months)) == b[last].seen_at(:months_to_go(months))
  }
}

proof fn same_figures(
  month: YearMonth,
  a: [Timeline],
  b: [Timeline],
  has_outcomes: Bool,
  known_a: Rates,
  known_b: Rates,
) {
  require a.size == b.size, every i in 0..a.size { agree_before(month, a[i], b[i]) }
  require every pattern: Pattern { known_a.chance(pattern) == known_b.chance(pattern) }
  claim a.count(it => pattern_in(month, it, has_outcomes) is not none)
    == b.count(it => pattern_in(month, it, has_outcomes) is not none)
  claim a.count(it => chance_in(month, it, has_outcomes, known_a) is not none)
    == b.count(it => chance_in(month, it, has_outcomes, known_b) is not none)
  claim a.sum(it => chance_in(month, it, has_outcomes, known_a) else 0)
    == b.sum(it => chance_in(month, it, has_outcomes, known_b) else 0)
  claim a.count(
    it => it.outcome == some(:joined) and chance_in(month, it, has_outcomes, known_a) is not none
  )
    == b.count(
      it => it.outcome == some(:joined) and chance_in(month, it, has_outcomes, known_b) is not none
    )

  if a.size == 0 { return }
  last = a.size - 1
  same_figures(month, a[..last], b[..last], has_outcomes, known_a, known_b)
  prove pattern_in(month, a[last], has_outcomes) == pattern_in(month, b[last], has_outcomes)
}

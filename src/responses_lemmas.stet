// The steps that prove the claims in responses.stet. None of this is built.
part of responses

// How many of a spell's days are from `first` up to `end`.
spec fn overlap(spell: Spell, first: Int, end: Int) -> Int {
  max(0, min(spell.until.day_number(), end) - max(spell.from.day_number(), first))
}

// One more day adds one to the overlaps if someone was asked on it, since only one spell has it.
proof fn one_more_day(spells: [Spell], today: Date, first: Int, day: Int) {
  require are_in_order(spells, today), first <= day
  claim spells.sum(it => overlap(it, first, day + 1))
    == spells.sum(it => overlap(it, first, day)) + if is_asked(spells, day) { 1 } else { 0 }

  if spells.size == 0 { return }
  (rest, last) = (spells[..spells.size - 1], spells[spells.size - 1])
  one_more_day(rest, today, first, day)
  prove every spell in rest { spell.until.day_number() <= last.from.day_number() }
  prove is_asked(spells, day)
    == (is_asked(rest, day) or last.from.day_number() <= day < last.until.day_number())
}

proof fn overlaps_count_the_days(spells: [Spell], today: Date, first: Int, end: Int) {
  require are_in_order(spells, today), first <= end
  decreases end - first
  claim spells.sum(it => overlap(it, first, end))
    == range_list(first, end).count(day => is_asked(spells, day))

  if first < end {
    overlaps_count_the_days(spells, today, first, end - 1)
    one_more_day(spells, today, first, end - 1)
  }
}

proof fn is_in_month(date: Date, month: YearMonth) {
  claim (date.year_month() < month) == (date.day_number() < month.first_day().day_number())
  claim (date.year_month() > month) == (date.day_number() > month.last_day().day_number())
}

// What the code tests of a month is what `had_its_chance` says.
proof fn chance_by_sums(month: YearMonth, spells: [Spell], today: Date) {
  require are_in_order(spells, today), month <= today.year_month()
  claim had_its_chance(month, spells, today)
    == (spells.sum(spell => spell.days_in(month)) >= 7
      and not (month == today.year_month() and spells.any(spell => today < spell.until)))

  (first, last) = (month.first_day().day_number(), month.last_day().day_number())
  overlaps_count_the_days(spells, today, first, last + 1)
  sum_same(spells, spell => spell.days_in(month), it => overlap(it, first, last + 1))
  is_in_month(today, month)
  prove every spell in spells {
    spell.from.day_number() <= today.day_number()
      and (today < spell.until) == (today.day_number() < spell.until.day_number())
  }

  prove is_asked(spells, today.day_number()) == spells.any(spell => today < spell.until)
}

// A trail looks at every month that can have had its chance.
proof fn chance_is_in_range(month: YearMonth, spells: [Spell], today: Date) {
  require are_in_order(spells, today), had_its_chance(month, spells, today)
  claim spells.size > 0
  claim spells[0].from.year_month() <= month <= today.year_month()
  claim month <= spells[spells.size - 1].until.year_month()

  (first, last) = (month.first_day().day_number(), month.last_day().day_number())
  day = range_list(first, last + 1).first_where(day => is_asked(spells, day)) else return
  prove first <= day <= last and day < today.day_number()
  at = spells.find_where(it => it.from.day_number() <= day < it.until.day_number()) else return
  prove spells[0].from <= spells[at].from and spells[at].until <= spells[spells.size - 1].until
  prove spells[0].from.day_number() <= day < spells[spells.size - 1].until.day_number()
  is_in_month(today, month)
  is_in_month(spells[0].from, month)
  is_in_month(spells[spells.size - 1].until, month)
}

// Whether a month that's over had its chance depends only on the days before today.
pub proof fn same_days_same_chance(month: YearMonth, a: [Spell], b: [Spell], today: Date) {
  require month < today.year_month()
  require every day: Int {
    if day < today.day_number() { is_asked(a, day) == is_asked(b, day) }
  }

  claim had_its_chance(month, a, today) == had_its_chance(month, b, today)

  is_in_month(today, month)
  days = range_list(month.first_day().day_number(), month.last_day().day_number() + 1)
  count_same(days, day => is_asked(a, day), day => is_asked(b, day))
}

spec fn ends_with(responses: [MonthResponse], earlier: Response?, latest: Response?) -> Bool {
  latest == responses.last()?.response and earlier == responses.get(responses.size - 2)?.response
}

// Two lists that are in order, and have the same responses before a month, begin alike.
proof fn begin_alike(month: YearMonth, a: [MonthResponse], b: [MonthResponse]) {
  require every j in 0..a.size {
    every i in 0..j { a[i].month < a[j].month }
  }

  require every j in 0..b.size {
    every i in 0..j { b[i].month < b[j].month }
  }

  require every entry: MonthResponse {
    if entry.month < month { a.has(entry) == b.has(entry) }
  }

  decreases a.size + b.size
  claim a.filter(it => it.month < month) == b.filter(it => it.month < month)

  if a.size > 0 and a[a.size - 1].month >= month {
    begin_alike(month, a[..a.size - 1], b)
  } else if b.size > 0 and b[b.size - 1].month >= month {
    begin_alike(month, a, b[..b.size - 1])
  } else if a.size > 0 {
    prove b.has(a[a.size - 1])
    prove a.has(b[b.size - 1])
    prove a[a.size - 1] == b[b.size - 1]
    begin_alike(month, a[..a.size - 1], b[..b.size - 1])
  } else if b.size > 0 {
    prove a.has(b[b.size - 1])
  }
}

// Plays generated histories on the real server and on a plain model, and compares what graduates
// and recruiters are shown. The model is written from NOTES.md, and calls none of the method. It
// has no spells: as each day ends, it writes down who could answer on it.
import calls { Edit, ExportCall, Seen }
import time { Date, YearMonth }
import zone
import server/scenarios { Checkpoint, kill, start, wait }
import ../share/answers { Answer, Outcome, Pattern, Response }
import ../share/progress { Progress }
import ./account { joined, signed_in }
import ./breakdown
import ./checks { Check, Said }
import ./contacts { Contact }
import ./cooled
import ./corrections
import ./helpers {
  add_intake, add_offer, admin, after_mail, contact, day, go_to, mails_to, make_three_cases_enough,
  reissuing, setting_date,
}
import ./main { play }
import ./notes
import ./outcomes { ShownOutcome }
import ./outlooks
import ./pasting { Counts }
import ./patterns
import ./profile
import ./rescheduling
import ./roster
import ./stages { Stage }
import ./track_record

type Who = asha | bala | chitra | dev | esha
type Batch = first | second

// These straddle the seven days that silence takes, the 14 days of notice, and the end of a month.
table Span      | days: Int {
  none_at_all   | 0
  a_day         | 1
  six_days      | 6
  a_week        | 7
  thirteen_days | 13
  a_fortnight   | 14
  a_month       | 30
  two_months    | 61
}

// A pasted line names someone who has an offer, or else someone new.
type Listed = List<Who?> where it.size <= 4

type Step =
  | pass(Span)
  | reach_date(Batch)
  | say(Who, Answer)
  | all_say(Answer)
  | set_date(Batch, Span)
  | move(Who, Batch)
  | paste(Listed, Batch, may_move: Bool)
  | paste_old(Listed, Batch, may_move: Bool, is_two_behind: Bool)
  | record(Who, Outcome?)
  | record_all(Batch)
  | rename(Who)
  | edit_address(Who)
  | reissue(Who)
  | note(Who)
  | restart

type Steps = List<Step> where it.size <= 16

// ## The model

const min_cases = 3  // `compare` makes three enough on the server too.

// `login` is their address, up to the @. `set_aside` has what had been said before each reissue.
// `noted` has the months whose response has been followed by a note.
data Person {
  id: Text,
  name: Text,
  login: Text,
  batch: Batch,
  open_days: List<Date> = [],
  said: Map<YearMonth, Answer> = Map(),
  noted: List<YearMonth> = [],
  set_aside: List<Map<YearMonth, Answer>> = [],
  reissued_from: List<Text> = [],
  outcome: Outcome? = none,
}

fn Person.contact(self) -> Contact { Contact { ..contact(@login), name: @name } }

// `intake_ids` and `dates` are by Batch, and `people` by Who, followed by those whom a paste added.
data Firm { today: Date, intake_ids: List<Text>, dates: List<Date>, people: List<Person> }

fn later(date: Date, days: Int) -> Date { date.plus_days(days) else panic("that's a date") }

fn Firm.is_to_come(self, batch: Batch) -> Bool { @today < @dates[Int(batch)] }

fn Firm.date_of(self, person: Person) -> Date { @dates[Int(person.batch)] }

fn Firm.is_too_sudden(self, person: Person, date: Date) -> Bool {
  date < @date_of(person) and date < later(@today, 14)
}

fn Firm.has_check_to_answer(self, person: Person) -> Bool {
  @is_to_come(person.batch) and not person.said.has(@today.year_month())
}

fn Firm.responses(self, person: Person) -> List<(YearMonth, Response)> {
  day("2027-03-01").year_month().through(@today.year_month()).filter_map(month => {
    if person.said.get(month) is some(answer) {
      return (month, try Response.from_name(answer.name))
    }

    is_open = month == @today.year_month() and @is_to_come(person.batch)
    days = person.open_days.count(it => it.year_month() == month)
    if days >= 7 and not is_open { (month, Response.silent) } else { none }
  })
}

fn Firm.pattern(self, person: Person) -> Pattern? {
  [.., (_, earlier), (_, latest)] = @responses(person) else return none
  Pattern { earlier, latest }
}

// Months are numbered, so that they can be counted back.
fn number_of(month: YearMonth) -> Int { Int(month.year) * 12 + month.month }

fn month_of(date: Date) -> Int { number_of(date.year_month()) }

fn Firm.pattern_before(self, person: Person, month: Int) -> Pattern? {
  earlier_on = @responses(person).filter(it => number_of(it.0) < month)
  [.., (_, earlier), (_, latest)] = earlier_on else return none
  Pattern { earlier, latest }
}

fn Firm.stage(self, batch: Batch) -> Stage {
  if not @is_to_come(batch) { return :final }
  :months_to_go(month_of(@dates[Int(batch)]) - month_of(@today))
}

fn Firm.cases(self, pattern: Pattern, stage: Stage) -> List<Person> {
  @people.filter(it => {
    theirs = match stage {
      :final => @pattern(it)
      :months_to_go(months) => @pattern_before(it, month_of(@date_of(it)) - months)
    }

    it.outcome is not none and theirs == pattern
  })
}

fn Firm.has_case(self, stage: Stage) -> Bool {
  answers.all_patterns().any(pattern => not @cases(pattern, stage).is_empty())
}

fn Firm.is_too_far_ahead(self, batch: Batch) -> Bool {
  :months_to_go(months) = @stage(batch) else return false
  not @has_case(@stage(batch))
    and (@has_case(:final) or any nearer in 0..months { @has_case(:months_to_go(nearer)) })
}

fn count_joined(people: [Person]) -> Int { people.count(it => it.outcome == some(:joined)) }

// In millionths, rounded up.
fn rate_of(cases: [Person]) -> Int? {
  if cases.size < min_cases { return none }
  (count_joined(cases) * 1_000_000).ceil_div(cases.size)
}

fn Firm.chance(self, person: Person) -> Int? {
  rate_of(@cases(try @pattern(person), @stage(person.batch)))
}

fn Firm.track_record(self, batch: Batch) -> List<track_record.Row> {
  (everyone, joining) = (@people.filter(it => it.batch == batch), @dates[Int(batch)])
  recorded = everyone.filter(it => it.outcome is not none)
  var rows = List<track_record.Row>()
  for month in day("2027-03-01").year_month().through(min(@today, joining).year_month()) {
    number = number_of(month)
    if everyone.all(it => @pattern_before(it, number) is none) { continue }
    months_to_go = month_of(joining) - number
    var counted = List<Person>(), unknown = 0, expected = 0
    for person in if recorded.is_empty() { everyone } else { recorded } {
      pattern = @pattern_before(person, number) else continue
      cases = @cases(pattern, :months_to_go(months_to_go))
      if rate_of(cases.filter(it => month_of(@date_of(it)) < number)) is some(rate) {
        counted.push(person)
        expected += rate
      } else {
        unknown += 1
      }
    }

    rows.push(track_record.Row {
      month,
      months_to_go,
      counted: counted.size,
      unknown,
      expected: if counted.is_empty() { none } else { expected },
      joined: if recorded.is_empty() { none } else { count_joined(counted) },
    })
  }

  rows
}

// `comment` is from their newest reply, and is none if they've never answered.
data Row {
  id: Text,
  month: YearMonth,
  was: Response,
  latest: Response,
  comment: Text?,
  is_done: Bool,
}

// This lives through someone's months, and keeps the coolings that are open.
fn Firm.cooled_row(self, person: Person) -> Row? {
  if not @is_to_come(person.batch) { return none }
  comment = person.said.keys().max().map(month => comment_in(month))
  var open = List<Row>(), current: Row? = none
  var last_answer = Response.certain, last_response = Response.certain
  for (month, latest) in @responses(person) {
    was = if latest is :silent { last_response } else { last_answer }
    last_response = latest
    if latest is not :silent {
      last_answer = latest
      open.retain(
        it => (it.latest, latest) is (:wavering, :wavering)
          | (:wavering | :withdrawing, :withdrawing)
      )
    }

    current = none
    if was is :certain | :wavering and latest is not :certain and latest != was {
      row = Row { id: person.id, month, was, latest, comment, is_done: person.noted.has(month) }
      if not row.is_done { open.push(row) }
      current = row
    }
  }

  open.pop() else try current
}

fn comment_in(month: YearMonth) -> Text { "Written in {month}" }

// ## Taking a step in both

// Sends a call, and expects it to be accepted or else politely refused. Returns `is_allowed`.
fn tries<T: Owned>(name: Str, call: ExportCall<T>, is_allowed: Bool) -> Bool {
  if is_allowed {
    _ = signed_in(name).send(call)
  } else {
    expect signed_in(name).send(call) fails e and e.kind is :invalid
  }

  is_allowed
}

fn Firm.pass(edit self, days: Int) {
  for _ in 0..days {
    for i in 0..@people.size {
      if @is_to_come(@people[i].batch) { @people[i].open_days.push(@today) }
    }

    @today = later(@today, 1)
  }

  if days > 0 { go_to("{@today}") }
}

fn Firm.say(edit self, who: Who, answer: Answer) {
  (person, month) = (@people[Int(who)], @today.year_month())
  (earlier, comment) = (person.said.get(month), comment_in(month))
  seen = Check { month, said: earlier.map(it => Said { answer: it, reason: none, comment }) }
  call = Server.checks.answer(Seen.of(seen), Said { answer, reason: none, comment })
  if not tries(person.login, call, @is_to_come(person.batch)) { return }
  @people[Int(who)].said[month] = answer
  if earlier is some(replaced) and Int(answer) > Int(replaced) {
    @people[Int(who)].noted.retain(it => it != month)
  }
}

fn Firm.note(edit self, who: Who) {
  (person, this_month) = (@people[Int(who)], @today.year_month())
  admin().send(Server.notes.add(person.id, "Called"))
  months = @responses(person).map(it => it.0)
  @people[Int(who)].noted = months.filter(it => it < this_month or person.said.has(it))
}

fn Firm.record(edit self, who: Who, outcome: Outcome?) {
  person = @people[Int(who)]
  shown = ShownOutcome { id: person.id, outcome: person.outcome }
  is_replaced = person.outcome is not none and person.outcome != outcome
  if is_replaced {
    _ = tries("admin", Server.outcomes.record([shown], outcome), false)
  }

  call = Server.outcomes.record([ShownOutcome { ..shown, may_replace: is_replaced }], outcome)
  if tries("admin", call, not @is_to_come(person.batch)) { @people[Int(who)].outcome = outcome }
}

fn Firm.edit_address(edit self, who: Who) {
  was = @people[Int(who)]
  now = Person { ..was, login: "{was.login}x" }
  call = Server.corrections.edit_contact(was.id, Edit.of(was.contact(), now.contact()))
  is_untouched = was.said.size == 0 and was.set_aside.is_empty()
  if tries("admin", call, @today <= day("2027-03-07") and is_untouched) { @hand_over(who, now) }
}

fn Firm.reissue(edit self, who: Who) {
  was = @people[Int(who)]
  var now = Person { ..was, login: "{was.login}x", open_days: [], said: Map(), noted: [] }
  now.set_aside.push(was.said)
  now.reissued_from.push(was.login)
  if tries("admin", reissuing(was.id, now.login), @is_to_come(was.batch)) { @hand_over(who, now) }
}

fn Firm.hand_over(edit self, who: Who, holder: Person) {
  expect signed_in(@people[Int(who)].login).send(Server.checks.mine()) is none
  _ = joined(holder.login)
  @people[Int(who)] = holder
}

// A list that's out of date has the address that each person had that many changes ago.
fn Firm.logins_of(self, listed: [Who?], changes_ago: Int = 0) -> List<Text> {
  List.filled_by(listed.size, i => {
    who = listed[i] else return "new{@people.size}-{i}"
    login = @people[Int(who)].login
    Text(login.first_bytes(max(who.name.size, login.size - changes_ago)))
  })
}

// Each line has its address in capitals, and a name that only someone new should be given.
fn Firm.paste(edit self, listed: [Text], batch: Batch, may_move: Bool) {
  // Each refused line's number, and some of what its refusal says.
  var refused = List<(Int, Text)>()
  var people = copy @people, counts = Counts {}, list = ""
  for i, login in listed {
    if listed[..i].has(login) { refused.push((i + 1, "is also on line")) }
    if @people.find_where(it => it.login == login) is some(at) {
      person = @people[at]
      is_fair = person.outcome is none and not @is_too_sudden(person, @dates[Int(batch)])
      if person.batch != batch and not (may_move and is_fair) { refused.push((i + 1, "")) }
      if person.batch == batch { counts.already_here += 1 } else { counts.moved += 1 }
      people[at].batch = batch
    } else if @people.first_where(it => it.reissued_from.has(login)) is some(person) {
      refused.push((i + 1, "reissued, and is now at {person.login}@example.com"))
    } else {
      people.push(Person { id: "", name: "pasted", login, batch })
      counts.added += 1
    }

    list.add("pasted, {login.upper_ascii()}@example.com\n")
  }

  intake_id = @intake_ids[Int(batch)]
  call = Server.pasting.add_list(intake_id, list, may_move)
  if listed.is_empty() or not @is_to_come(batch) {
    _ = tries("admin", call, false)
  } else if refused.first() is some((number, why)) {
    expect admin().send(call) fails e
      and e.message.starts_with("Line {number}: ")
      and e.message.contains(why)
  } else {
    expect admin().send(call) == counts
    expect admin().send(call) == Counts { already_here: listed.size }
    shown = admin().send(Server.roster.graduates(intake_id))
    for i in @people.size..people.size {
      added = shown.first_where(it => it.address == "{people[i].login}@example.com")
      people[i].id = added?.id else panic("they weren't added")
    }

    @people = people
  }
}

fn Firm.take_step(edit self, step: Step) {
  match step {
    :pass(span) => @pass(span.days)
    :reach_date(batch) => @pass(max(0, time.days_between(@today, @dates[Int(batch)])))
    :say(who, answer) => @say(who, answer)
    :all_say(answer) => for who in Who.all { @say(who, answer) }
    :set_date(batch, span) => {
      date = later(@today, span.days)
      is_free = date == @dates[Int(batch)]
        or @people
          .filter(it => it.batch == batch)
          .all(it => it.outcome is none and not @is_too_sudden(it, date))
      if tries("admin", setting_date(@intake_ids[Int(batch)], "{date}"), is_free) {
        @dates[Int(batch)] = date
      }
    }
    :move(who, batch) => {
      person = @people[Int(who)]
      from = Seen.of(@intake_ids[Int(person.batch)])
      call = Server.rescheduling.move(person.id, from, @intake_ids[Int(batch)])
      is_fair = @is_to_come(batch) and not @is_too_sudden(person, @dates[Int(batch)])
      if tries("admin", call, person.outcome is none and is_fair) {
        @people[Int(who)].batch = batch
      }
    }
    :paste(listed, batch, may_move) => @paste(@logins_of(listed), batch, may_move)
    :paste_old(listed, batch, may_move, is_two_behind) => {
      @paste(@logins_of(listed, if is_two_behind { 2 } else { 1 }), batch, may_move)
    }
    :record(who, outcome) => @record(who, outcome)
    :record_all(batch) => for who in Who.all {
      if @people[Int(who)].batch == batch {
        @record(who, if who is :bala { :did_not_join } else { :joined })
      }
    }
    :rename(who) => {
      edit person = @people[Int(who)]
      was = person.contact()
      person.name += "a"
      _ = admin().send(Server.corrections.edit_contact(person.id, Edit.of(was, person.contact())))
    }
    :edit_address(who) => @edit_address(who)
    :reissue(who) => @reissue(who)
    :note(who) => @note(who)
    :restart => {
      kill()
      start([])
    }
  }
}

// ## Comparing them

fn Firm.check_recruiters_screens(self) {
  recruiter = admin()
  first_screen = recruiter.send(Server.outlooks.all())
  cooled_rows = recruiter.send(Server.cooled.list())
  listed = cooled_rows.map(it => Row {
    id: it.graduate.id,
    month: it.month,
    was: it.was,
    latest: it.latest,
    comment: if it.has_answered { it.comment } else { none },
    is_done: it.follow_up is :done,
  })

  expect listed.sorted_by(it => it.id[..])
    == @people.filter_map(it => @cooled_row(it)).sorted_by(it => it.id[..])

  for batch in Batch.all {
    (id, people) = (@intake_ids[Int(batch)], @people.filter(it => it.batch == batch))
    shown = recruiter.send(Server.roster.graduates(id))
    expect shown.map(it => (it.name, it.outcome)) == people.map(it => (it.name, it.outcome))
    expect shown.map(it => it.trail.map(entry => (entry.month, entry.response)))
      == people.map(it => @responses(it))

    expect shown.map(it => it.chance) == people.map(it => @chance(it))
    for graduate in shown {
      expect recruiter.send(Server.profile.of_offer(graduate.id)).graduate == graduate
      expect cooled_rows.all(it => it.graduate.id != graduate.id or it.graduate == graduate)
    }

    to_come = people.filter(it => it.outcome is none and @pattern(it) is not none)
    arrived = count_joined(people)
    summary = recruiter.send(Server.breakdown.of_intake(id))
    expect summary.is_too_far_ahead == @is_too_far_ahead(batch)
    expect summary.track_record == @track_record(batch)
    expect summary.half_recorded
      == first_screen.map(it => it.heading).filter(it => it.progress.is_half_recorded())
    outlook = summary.outlook
    left = people.count(it => it.outcome is none)
    expect summary.half_recorded.has(outlook.heading) == (0 < left < people.size)
    expect outlook.heading.progress == Progress {
      has_started: not @is_to_come(batch),
      recorded: people.size - left,
      to_record: left,
    }

    expect outlook.heading.stage == @stage(batch) and first_screen.has(outlook)
    expect outlook.forecast.expected == arrived * 1_000_000 + to_come.sum(it => @chance(it) else 0)
    expect outlook.forecast.unknown == to_come.count(it => @chance(it) is none)
    if @is_to_come(batch) {
      expect outlook.cooled == people.count(it => @cooled_row(it) is not none)
    }
  }
}

// This goes on to one stage past the furthest, which shouldn't have a case.
fn Firm.check_patterns(self) {
  recruiter = admin()
  on_offer = recruiter.send(Server.patterns.all(:final)).furthest.map(it => it + 1) else 0
  for stage in [Stage.final] + List.filled_by(on_offer + 1, it => Stage.months_to_go(it)) {
    rates = recruiter.send(Server.patterns.all(stage)).rates
    for rate in rates {
      cases = @cases(rate.pattern, stage)
      expect (rate.cases, rate.joined, rate.chance)
        == (cases.size, count_joined(cases), rate_of(cases))
    }

    :months_to_go(months) = stage else continue
    is_reached = rates.any(it => it.cases > 0)
      or Batch.all.any(it => @stage(it) is :months_to_go(theirs) and theirs >= months)
    expect is_reached == (months < on_offer)
  }
}

// `before` is the firm as it was at that checkpoint, a step ago.
fn Firm.check_mail(self, before: Firm, since: Checkpoint) {
  wait(30s)
  has_had_round = any days in 1..=time.days_between(before.today, @today) {
    later(before.today, days).day is 1 | 20
  }

  for i, person in @people {
    (was, mails) = (before.people.get(i) else person, mails_to(person.login, since))
    is_new = i >= before.people.size or person.login != was.login
    is_reminded = (has_had_round or is_new) and @has_check_to_answer(person)
    expect mails.count(it => it.contains("Are you still planning"))
      == if is_reminded { 1 } else { 0 }

    notices = mails.filter(it => it.contains("Your joining date is now"))
    if @date_of(person) == before.date_of(was) {
      expect notices.is_empty()
    } else {
      expect notices is [notice]
        and notice.contains(zone.format("now %-d %B %Y", @date_of(person).start_of_day()))
        and notice.contains("Please answer") == @has_check_to_answer(person)
    }
  }
}

fn Firm.check_reissues(self) {
  for person in @people {
    shown = admin().send(Server.profile.of_offer(person.id)).reissues.reversed()
    expect shown.map(it => Map.of(it.set_aside, entry => (entry.month, entry.response.name)))
      == person.set_aside.map(said => Map.of(said.keys(), month => (month, said[month].name)))
  }
}

fn Firm.check_graduates_screens(self) {
  for who in Who.all {
    person = @people[Int(who)]
    offer =
      signed_in(person.login).send(Server.checks.mine()) else panic("no offer is ever withdrawn")
    expect offer.history.reversed().map(it => (it.month, it.response)) == @responses(person)
    expect (offer.check is not none) == @is_to_come(person.batch)
  }
}

fn compare(steps: [Step]) {
  make_three_cases_enough()
  dates: List<Text> = ["2027-04-08", "2027-06-01"]
  var firm = Firm {
    today: day("2027-03-01"),
    intake_ids: dates.map(date => add_intake(date, date)),
    dates: dates.map(date => day(date)),
    people: [],
  }

  // The first batch has just enough people to teach a rate.
  for who in Who.all {
    batch: Batch = if Int(who) < min_cases { :first } else { :second }
    _ = joined(who.name)
    firm.people.push(Person {
      id: add_offer(firm.intake_ids[Int(batch)], who.name),
      name: who.name,
      login: who.name,
      batch,
    })
  }

  for step in steps {
    (before, since) = (copy firm, after_mail())
    firm.take_step(step)
    firm.check_mail(before, since)
    firm.check_recruiters_screens()
  }

  firm.check_patterns()
  firm.check_reissues()
  firm.check_graduates_screens()
}

test "the server agrees with the model over any generated steps" (steps: Steps) with scenarios {
  set_time_limit(5m)
  play(() => compare(steps))
}

// Generated steps seldom get as far as this, where a rate is learned.
test "the server agrees with the model when dates are put off again and again" with scenarios {
  play(() => compare([
    :all_say(:certain),
    :pass(:two_months),
    :set_date(:first, :a_month),
    :say(:dev, :wavering),
    :pass(:two_months),
    :set_date(:second, :six_days),
    :set_date(:first, :two_months),
    :pass(:a_week),
    :move(:esha, :first),
    :set_date(:second, :two_months),
    :reach_date(:first),
    :record_all(:first),
    :rename(:asha),
    :record(:esha, none),
    :pass(:a_month),
    :move(:esha, :second),
    :restart,
    :record(:asha, none),
  ]))
}

test "the server agrees with the model on dates brought forward or changed at short notice"
    with scenarios {
  play(() => compare([
    :say(:asha, :certain),
    :set_date(:first, :thirteen_days),
    :set_date(:first, :a_fortnight),
    :move(:dev, :first),
    :pass(:a_day),
    :move(:esha, :first),
    :move(:dev, :second),
    :pass(:a_week),
    :set_date(:first, :a_day),
    :set_date(:first, :six_days),
    :set_date(:first, :a_week),
    :pass(:a_fortnight),
    :set_date(:first, :none_at_all),
  ]))
}

test "the server agrees with the model when reissued offers are put off and teach a rate"
    with scenarios {
  play(() => compare([
    :edit_address(:asha),
    :reissue(:chitra),
    :edit_address(:chitra),
    :all_say(:withdrawing),
    :reissue(:bala),
    :edit_address(:bala),
    :pass(:two_months),
    :reissue(:asha),
    :set_date(:first, :two_months),
    :all_say(:wavering),
    :reissue(:asha),
    :reissue(:bala),
    :reissue(:dev),
    :reach_date(:first),
    :record_all(:first),
    :set_date(:second, :a_month),
  ]))
}

test "the server agrees with the model on lists pasted before, near and after a date"
    with scenarios {
  play(() => compare([
    :all_say(:certain),
    :paste([:asha, none, :dev], :first, false),
    :paste([:asha, none, :dev], :first, true),
    :reissue(:bala),
    :paste([:bala, :chitra, :bala], :second, true),
    :pass(:a_month),
    :paste([none, :esha], :first, true),
    :paste([:bala, none], :first, false),
    :pass(:a_month),
    :paste([:asha], :first, true),
    :record(:asha, :joined),
    :paste([:bala, :asha], :second, true),
    :pass(:a_week),
    :paste([:bala, :esha, none, :dev], :second, true),
    :reach_date(:second),
  ]))
}

test "the server agrees with the model on old lists, after corrections and reissues"
    with scenarios {
  play(() => compare([
    :edit_address(:asha),
    :reissue(:asha),
    :reissue(:dev),
    :paste_old([:bala, none, :asha], :first, false, false),
    :paste_old([:asha, :bala], :first, false, true),
    :paste_old([:asha, :dev], :second, true, true),
    :reissue(:dev),
    :reach_date(:first),
    :paste_old([:dev], :second, false, true),
    :paste_old([:asha], :second, true, false),
  ]))
}

test "the server agrees with the model on any old list, however its addresses have changed" (
  changes: [(Who, Bool); 3],
  batch: Batch,
  may_move: Bool,
  is_two_behind: Bool,
) with scenarios {
  set_time_limit(5m)
  var steps: List<Step> = changes.map(((who, is_corrected)) => {
    if is_corrected { Step.edit_address(who) } else { Step.reissue(who) }
  })

  for (who, _) in changes {
    steps.push(:paste_old([none, who], batch, may_move, is_two_behind))
  }

  play(() => compare(steps))
}

// The first batch joins in August, and the second then follows it through each stage.
test "the server agrees with the model when each stage has another rate" with scenarios {
  set_time_limit(2m)
  play(() => compare([
    :all_say(:certain),
    :pass(:a_month),
    :pass(:a_day),
    :set_date(:first, :two_months),
    :all_say(:certain),
    :pass(:two_months),
    :set_date(:first, :two_months),
    :all_say(:wavering),
    :reach_date(:first),
    :record_all(:first),
    :set_date(:second, :two_months),
    :say(:dev, :wavering),
    :pass(:a_month),
    :pass(:a_week),
    :set_date(:second, :a_month),
    :set_date(:second, :two_months),
    :reach_date(:second),
    :record(:dev, :joined),
  ]))
}

// Every 30 days, Asha gives an answer or none. There may be a note after one of those.
test "the server agrees with the model on who has cooled, whatever is said and noted" (
  months: [Answer?; 4],
  noted_in: u8,
) with scenarios {
  set_time_limit(5m)
  var steps: List<Step> = [:set_date(:first, :two_months)]
  for i, said in months {
    if said is some(answer) { steps.push(:say(:asha, answer)) }
    if i == noted_in % 5 { steps.push(:note(:asha)) }
    steps += [:pass(:a_month), :set_date(:first, :two_months)]
  }

  play(() => compare(steps))
}

test "the server agrees with the model after two years, with no rate or reply forgotten"
    with scenarios {
  set_time_limit(2m)
  var steps: List<Step> = [
    :all_say(:certain), :pass(:two_months), :set_date(:first, :two_months), :reach_date(:first),
    :record_all(:first),
  ]

  // The second batch is put off for two years, and is forecast by the first's two silences.
  for _ in 0..12 {
    steps += [:pass(:two_months), :set_date(:second, :two_months)]
  }

  play(() => compare(steps))
}

import calls { Edit, Seen }
import test_tabs { becomes_true, css }
import time { Date }
import zone
import server/scenarios {
  Checkpoint, Behavior, checkpoint, kill, set_peer, set_peer_behavior, start, wait,
}
import server/saved_state
import ./breakdown
import ./helpers {
  add_graduate, add_intake, add_offer, admin, after_mail, contact, day, go_to, mails_to, reissuing,
  reschedule, says, setting_date,
}
import ./corrections
import ./intakes { Plan }
import ./main { play }
import ./pasting
import ./rescheduling
import ./roster
import ./state { Intake, Offer }

with scenarios

test "a reissue is mailed to both addresses, and the old one learns no more than that" {
  play(() => {
    id = add_graduate(add_intake("September", "2027-09-01"), "ahsa")
    go_to("2027-06-10")
    says("ahsa", :withdrawing)
    since = after_mail()
    admin().send(reissuing(id, "asha", "Typo"))
    wait(30s)
    expect mails_to("asha", since) is [welcome]
      and welcome.contains("Your joining date is 1 September 2027.")
      and welcome.contains("Create an account")
    expect mails_to("ahsa", since) is [notice]
      and notice.contains("has been reissued")
      and not notice.contains("asha")
      and not notice.contains("Typo")
  })
}

test "each old address is told, though the relay was down and the server restarted" {
  play(() => {
    id = add_graduate(add_intake("September", "2027-09-01"), "ahsa")
    _ = after_mail()
    set_peer("smtp", :down)
    for name in ["aasha", "asha"] { admin().send(reissuing(id, name)) }
    kill()
    start([])
    since = after_mail()
    set_peer("smtp", :ok)
    wait(20m)
    for name in ["ahsa", "aasha"] {
      expect mails_to(name, since) is [notice] and notice.contains("has been reissued")
    }
  })
}

test "a new joining date is mailed, with a request to answer only if there's a check to answer" {
  play(() => {
    september = add_intake("September", "2027-09-01")
    bala = add_graduate(september, "bala")
    go_to("2027-06-10")
    has_answered = each(true, false)
    if has_answered { says("bala", :certain) }
    since = after_mail()
    (date, in_words) = each(("2027-06-24", "24 June 2027"), ("2027-12-06", "6 December 2027"))
    reschedule(bala, september, date, each(true, false))
    wait(30s)
    expect mails_to("bala", since) is [notice]
      and notice.contains("Your joining date is now {in_words}.")
      and notice.contains("Please answer this month's check") == (not has_answered)
  })
}

test "a change that leaves someone's date alone doesn't mail them" {
  play(() => {
    (september, july) = (add_intake("September", "2027-09-01"), add_intake("July", "2027-07-05"))
    bala = add_graduate(september, "bala")
    since = after_mail()
    plan = admin().send(Server.intakes.heading(september)).plan
    renamed = Plan { ..plan, name: "Autumn", seats: 3 }
    _ = admin().send(Server.rescheduling.edit_plan(september, Edit.of(plan, renamed)))
    reschedule(bala, september, "2027-09-01", true)
    _ = admin().send(setting_date(july, "2027-08-02"))
    wait(30s)
    expect since.outgoing_calls("MAIL ").is_empty()
  })
}

test "a mail that's held up has the date as it stands, and outlasts a restart" {
  play(() => {
    september = add_intake("September", "2027-09-01")
    _ = (add_offer(september, "bala"), after_mail())
    set_peer("smtp", :down)
    for date in ["2027-07-05", "2027-12-06"] { _ = admin().send(setting_date(september, date)) }
    kill()
    start([])
    since = after_mail()
    set_peer("smtp", :ok)
    wait(20m)
    expect mails_to("bala", since).map(it => it.contains("is now 6 December 2027.")) == [true, true]
  })
}

// ## Those who are still to be told

// It's 5 March. Asha and Bala are to join on 15 September, and have answered this month's check.
// Returns their intake's id.
fn september_of_two() -> Text {
  september = add_intake("September", "2027-09-15")
  for name in ["asha", "bala"] {
    _ = add_graduate(september, name)
    says(name, :certain)
  }

  go_to("2027-03-05")
  september
}

fn fill_mailbox_of(name: Str) {
  refusal = Behavior { response: :status(552), path: "{name}@example.com" }
  set_peer_behavior("smtp", refusal, optional: true)
}

// Whom the intake's summary leads a recruiter to, having checked that it counts just those.
fn shown_as_untold(intake_id: Str) -> List<Text> {
  tab = admin().open_tab("/intakes/{intake_id}")
  var names = List<Text>()
  if tab.screen().contains("still to be told") {
    warning = tab.texts(css(".alert")).join("")
    tab.click("See who")
    names = tab.texts(css(".person b"))
    expect warning.starts_with("{names.size.with_noun("graduate is", "graduates are")} still to be")
  }

  // An open tab would go on asking for changes through the days that these scenes wait.
  tab.close()
  names
}

test "a new date's mail outlasts a long outage, and recruiters see who's waiting" with test_tabs {
  set_time_limit(2m)
  play(() => {
    (september, since) = (september_of_two(), after_mail())
    set_peer("smtp", :down)
    _ = admin().send(setting_date(september, "2027-03-25"))
    expect shown_as_untold(september) == ["asha", "bala"]
    kill()
    start([])
    wait(74h)
    expect shown_as_untold(september) == ["asha", "bala"]

    set_peer("smtp", :ok)
    wait(24h)
    for name in ["asha", "bala"] {
      expect mails_to(name, since) is [notice] and notice.contains("is now 25 March 2027.")
    }

    expect shown_as_untold(september).is_empty()
  })
}

test "a full mailbox holds up nobody else, and is tried until it takes the mail" with test_tabs {
  set_time_limit(2m)
  play(() => {
    (september, since) = (september_of_two(), after_mail())
    fill_mailbox_of("asha")
    _ = admin().send(setting_date(september, "2027-03-25"))
    wait(30s)
    expect mails_to("bala", since).size == 1 and mails_to("asha", since).is_empty()
    wait(7 * 24h)
    set_peer("smtp", :ok)
    wait(24h)
    expect mails_to("asha", since) is [notice] and notice.contains("is now 25 March 2027.")
    expect shown_as_untold(september).is_empty()
  })
}

test "someone whose mail is never taken is listed and tried through their joining date"
    with test_tabs {
  set_time_limit(2m)
  play(() => {
    september = september_of_two()
    fill_mailbox_of("asha")
    _ = (after_mail(), admin().send(setting_date(september, "2027-03-25")), after_mail())
    expect shown_as_untold(september) == ["asha"]
    for date in ["2027-03-06", "2027-03-25", "2027-03-26"] {
      since = checkpoint()
      go_to(date)
      wait(1h)
      is_in_time = date <= "2027-03-25"
      expect since.outgoing_calls("RCPT asha@example.com").is_empty() != is_in_time
      expect shown_as_untold(september) == if is_in_time { ["asha"] } else { [] }
    }
  })
}

fn count_untold(intake_id: Str) -> Int {
  admin().send(Server.breakdown.of_intake(intake_id)).untold
}

test "someone counts once however often their date changes, and their profile says so too"
    with test_tabs {
  play(() => {
    september = add_intake("September", "2027-09-15")
    (asha, bala, _) = (add_offer(september, "asha"), add_offer(september, "bala"), after_mail())
    set_peer("smtp", :down)
    for date in ["2027-07-05", "2027-12-06"] { _ = admin().send(setting_date(september, date)) }
    expect count_untold(september) == 2
    admin().send(Server.corrections.delete(bala, Seen.of(contact("bala"))))
    expect count_untold(september) == 1

    tab = admin().open_tab("/offers/{asha}")
    expect tab.screen().contains("They're still to be told their new joining date")
    set_peer("smtp", :ok)
    expect becomes_true(20m, () => not tab.screen().contains("still to be told"))
  })
}

test "a mail that's on its way when the date changes again doesn't count, or arrive last" {
  play(() => {
    september = add_intake("September", "2027-09-15")
    (_, since) = (add_offer(september, "asha"), after_mail())
    set_peer("smtp", :slow(20s))
    _ = admin().send(setting_date(september, "2027-07-05"))
    wait(2s)
    is_refused = each(true, false)
    if is_refused { fill_mailbox_of("asha") } else { set_peer("smtp", :ok) }
    _ = admin().send(setting_date(september, "2027-12-06"))
    wait(5s)
    expect count_untold(september) == 1
    wait(1m)
    expect count_untold(september) == if is_refused { 1 } else { 0 }
    expect mails_to("asha", since).map(it => it.contains("is now 6 December 2027."))
      == if is_refused { [false] } else { [false, true] }
  })
}

test "a new date's mail that's held up follows a reissue to the new address" {
  play(() => {
    september = add_intake("September", "2027-09-15")
    (id, since) = (add_offer(september, "ahsa"), after_mail())
    set_peer("smtp", :down)
    _ = admin().send(setting_date(september, "2027-07-05"))
    admin().send(reissuing(id, "asha"))
    expect count_untold(september) == 1

    set_peer("smtp", :ok)
    wait(20m)
    expect count_untold(september) == 0
    hers = mails_to("asha", since)
    expect hers.size == 2
    expect hers.filter(it => it.contains("Subject: Your joining date has changed")) is [new_date]
      and new_date.contains("is now 5 July 2027.")
    expect hers.count(it => it.contains("Subject: Are you still planning to join? (March)")) == 1
    expect mails_to("ahsa", since) is [notice]
      and notice.contains("Subject: An offer has been reissued")
      and not notice.contains("July")
      and not notice.contains("September")
  })
}

test "an address that has been refused for days holds up no later mail" {
  play(() => {
    (september, july) = (add_intake("September", "2027-09-15"), add_intake("July", "2027-07-15"))
    _ = (add_offer(september, "asha"), add_offer(july, "bala"), after_mail())
    code = each(450, 452, 550, 552)
    set_peer_behavior("smtp", Behavior { response: :status(code), path: "asha@example.com" })
    for date in ["2027-08-02", "2027-12-06"] { _ = admin().send(setting_date(september, date)) }
    wait(each(1m, 100h))
    since = checkpoint()
    _ = admin().send(setting_date(july, "2027-08-02"))
    wait(5s)
    expect mails_to("bala", since).size == 1
    expect count_untold(july) == 0 and count_untold(september) == 1
  })
}

test "a start retries a waiting mail at once, however long it has been refused" {
  play(() => {
    september = add_intake("September", "2027-09-15")
    (_, since) = (add_offer(september, "asha"), after_mail())
    fill_mailbox_of("asha")
    _ = admin().send(setting_date(september, "2027-07-05"))
    wait(2h)
    kill()
    set_peer("smtp", :ok)
    start([])
    wait(5s)
    expect mails_to("asha", since).size == 1 and count_untold(september) == 0
  })
}

test "a mail that an earlier release queued is listed at a start" {
  var db = State {}
  var tx = saved_state.fake_tx("", day("2027-03-05").start_of_day(), 0)
  db.intakes.put("march", Intake { name: "March", starts_on: day("2027-03-25"), seats: 10 })
  for name in ["asha", "bala"] {
    (address, added_on) = ("{name}@example.com", day("2027-03-01"))
    db.offers.put(name, Offer { intake_id: "march", name, address, college: "", added_on })
  }

  for id in ["asha", "asha", "deleted"] { NewDates {}.add(edit tx, id, id) }
  retry_and_list_waiting(edit db, edit tx)
  expect db.untold.all().to_list() == [("asha", day("2027-03-25"))]
}

// ## Whatever the relay does

type Place = Int where 0 <= it <= 1  // in a list of intakes or of people
type Relay = works | is_down | refuses(Place)

type Change =
  | set_date(intake: Place, days_away: u8)
  | move(person: Place, is_pasted: Bool)
  | reissue(person: Place)
  | restart

// The relay does that, there's that change, and then that long passes.
data Turn { relay: Relay, change: Change, hours: u8 }

// `is_owed` says that their date has changed, and no mail has given it since.
data Waiter { id: Text, login: Text, intake: Place, is_owed: Bool = false }

data Watched { intake_ids: List<Text>, dates: List<Date>, people: List<Waiter> }

fn today() -> Date {
  india.date(Moment.checked_from_ms(checkpoint().at) else panic("that's a time"))
}

// Makes the change, unless there'd be too little notice, or the date has come.
fn Watched.make(edit self, change: Change) {
  earliest = today().plus_days(14) else panic("that's a date")
  match change {
    :set_date(intake, days_away) => {
      date = earliest.plus_days(days_away % 8) else panic("that's a date")
      _ = admin().send(setting_date(@intake_ids[intake], "{date}"))
      @dates[intake] = date
    }
    :move(who, is_pasted) => {
      (person, to) = (@people[who], 1 - @people[who].intake)
      if @dates[to] < earliest { return }
      if is_pasted {
        line = "Pasted, {person.login}@example.com"
        _ = admin().send(Server.pasting.add_list(@intake_ids[to], line, true))
      } else {
        from = Seen.of(@intake_ids[person.intake])
        admin().send(Server.rescheduling.move(person.id, from, @intake_ids[to]))
      }

      @people[who].intake = to
    }
    :reissue(who) => if today() < @dates[@people[who].intake] {
      @people[who].login += "x"
      admin().send(reissuing(@people[who].id, @people[who].login))
    }
    :restart => {
      kill()
      start([])
    }
  }
}

// Recruiters have to see exactly those who are owed a date that hasn't passed.
fn Watched.check(edit self, since: Checkpoint) {
  for edit person in @people {
    date = zone.format("is now %-d %B %Y", @dates[person.intake].start_of_day())
    if mails_to(person.login, since).any(it => it.contains(date)) { person.is_owed = false }
  }

  for intake, id in @intake_ids {
    owed = @people.filter(it => it.is_owed and it.intake == intake and today() <= @dates[intake])
    listed = admin().send(Server.roster.graduates(id)).filter(it => it.is_untold)
    expect listed.map(it => it.id) == owed.map(it => it.id)
    expect admin().send(Server.breakdown.of_intake(id)).untold == owed.size
  }
}

fn Watched.take_turn(edit self, turn: Turn) {
  set_peer("smtp", if turn.relay is :is_down { :down } else { :ok }, optional: true)
  if turn.relay is :refuses(who) { fill_mailbox_of(@people[who].login) }
  (old_dates, since) = (@people.map(it => @dates[it.intake]), checkpoint())
  @make(turn.change)
  for who in 0..@people.size {
    if @dates[@people[who].intake] != old_dates[who] { @people[who].is_owed = true }
  }

  wait(30s + 1h * Int(turn.hours), jumps: 30)
  @check(since)

  // A day is enough for anyone whose mail the relay will take.
  if turn.hours < 24 or turn.relay is :is_down { return }
  for who, person in @people {
    if turn.relay != :refuses(who) and today() <= @dates[person.intake] {
      expect not person.is_owed
    }
  }
}

test "until a new date has passed, it has been mailed or recruiters can see that it hasn't" (
  turns: [Turn; 5],
) {
  set_time_limit(5m)
  play(() => {
    dates: List<Text> = ["2027-03-20", "2027-09-15"]
    intake_ids = dates.map(date => add_intake(date, date))
    var firm = Watched {
      intake_ids,
      dates: dates.map(date => day(date)),
      people: ["asha", "bala"].map(login => {
        Waiter { id: add_offer(intake_ids[1], login), login, intake: 1 }
      }),
    }

    _ = after_mail()
    for turn in turns { firm.take_turn(turn) }
    firm.take_turn(Turn { relay: :works, change: :restart, hours: 24 })
  })
}

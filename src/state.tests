// These tests break each rule on purpose. The mutations never do, so nothing else would notice if a
// rule were weakened or removed.
import ./helpers { day, spell }

fn sample_state() -> State {
  var sample = State {}
  sample.intakes.insert("july", Intake { name: "July", starts_on: day("2027-07-05"), seats: 10 })
  sample.offers.insert("ashas", offer_to("asha"))
  for id in ["asha", "bala"] { sample.accounts.insert(id, Account(id, "{id}@example.com")) }
  put_reply(edit sample, "asha", 2, :certain)
  sample
}

// Saves a reply to Asha's offer, for a month of 2027.
fn put_reply(edit db: State, owner: Str, month: Int, answer: Answer = :wavering) {
  db.replies.put(("ashas", YearMonth { year: 2027, month }), Private(owner, a_reply(answer)))
}

fn a_reply(answer: Answer) -> Reply {
  Reply { answer, reason: none, comment: "", at: Moment.epoch() }
}

fn offer_to(name: Str) -> Offer {
  Offer {
    intake_id: "july",
    name,
    address: "{name}@example.com",
    college: "",
    added_on: day("2027-02-01"),
  }
}

// Returns whether the rules let someone make this edit. Riya is a recruiter, "admin" is an admin,
// and anyone else is a graduate.
fn is_allowed(
  user_id: Str,
  on_day: Str = "2027-03-10",
  before: State = sample_state(),
  make_edit: fn(edit State),
) -> Bool {
  role: Role = match user_id {
    "admin" => :admin
    "riya" => :recruiter
    else => :graduate
  }

  var after = copy before
  var tx = saved_state.fake_tx(user_id, day(on_day).start_of_day(), role.rank())
  make_edit(edit after)
  saved_state.run_rules(before, after, edit tx)
  tx.broken_rule is none
}

test "an account keeps its address, and only a recruiter can set up someone else's" {
  renamed = Account("Asha Rao", "asha@example.com")
  expect is_allowed(each("asha", "riya"), db => db.accounts.put("asha", renamed))
  expect not is_allowed("bala", db => db.accounts.put("asha", renamed))
  expect not is_allowed(each("bala", "admin"), db => db.accounts.put("bala", renamed))
}

test "a new account can't claim an address that it doesn't sign in with" {
  impostor = Account("Asha", "asha@example.com")
  expect not is_allowed(each("mal", "riya", "admin"), db => db.accounts.put("mal", impostor))
}

test "only recruiters change intakes" {
  august = Intake { name: "August", starts_on: day("2027-08-02"), seats: 5 }
  expect is_allowed("riya", db => db.intakes.put("august", august))
  expect not is_allowed(each("asha", ""), db => db.intakes.put(each("july", "august"), august))
}

test "only recruiters change offers" {
  expect is_allowed("riya", db => db.offers.put("balas", new_offer()))
  expect not is_allowed(each("bala", ""), db => db.offers.put("balas", new_offer()))
}

// An offer that's made on the day of the change.
fn new_offer() -> Offer { Offer { ..offer_to("bala"), added_on: day("2027-03-10") } }

test "every offer belongs to an intake" {
  stray = Offer { ..offer_to("asha"), intake_id: "never" }
  expect not is_allowed("riya", db => db.offers.put("ashas", stray))
  expect not is_allowed("riya", db => db.offers.put("balas", Offer {
    ..new_offer(),
    intake_id: "never",
  }))

  expect not is_allowed("riya", db => db.intakes.remove("july"))
}

test "nobody answers for someone else" {
  expect is_allowed("asha", db => put_reply(edit db, "asha", 3))
  other = each("bala", "riya", "admin", "")
  expect not is_allowed(other, db => put_reply(edit db, each("asha", other), 3))
}

test "only an open check can be answered, and no reply is removed" {
  expect not is_allowed("asha", db => put_reply(edit db, "asha", each(1, 2, 4)))
  expect is_allowed("asha", on_day: "2027-07-04", db => put_reply(edit db, "asha", 7))
  expect not is_allowed("asha", on_day: "2027-07-05", db => put_reply(edit db, "asha", 7))
  expect not is_allowed("asha", on_day: "2027-02-20", db => {
    db.replies.remove(("ashas", YearMonth { year: 2027, month: 2 }))
  })
}

test "no outcome is recorded before the joining date" {
  closed = Offer { ..offer_to("asha"), outcome: each(Outcome.joined, Outcome.did_not_join) }
  expect is_allowed("riya", on_day: "2027-07-05", db => db.offers.put("ashas", closed))
  expect not is_allowed("admin", on_day: "2027-07-04", db => db.offers.put("ashas", closed))
  expect not is_allowed(
    each("asha", ""),
    on_day: "2027-07-05",
    db => db.offers.put("ashas", closed),
  )
}

test "only an admin changes the settings" {
  expect is_allowed("admin", db => db.min_cases = 3)
  expect not is_allowed(each("riya", "asha", ""), db => db.min_cases = 3)
}

fn erase(edit db: State) {
  db.replies.clear()
  db.offers.clear()
  db.intakes.clear()
}

test "practice starts and ends with no intakes, and only by an admin" {
  expect is_allowed("admin", before: State {}, db => db.is_practice = true)
  expect not is_allowed("riya", before: State {}, db => db.is_practice = true)
  expect not is_allowed("admin", db => db.is_practice = true)
  expect not is_allowed("admin", db => erase(edit db))

  practice = State { ..sample_state(), is_practice: true }
  expect not is_allowed("admin", before: practice, db => db.is_practice = false)
  expect is_allowed("admin", before: practice, db => {
    erase(edit db)
    db.is_practice = false
  })
}

fn put_note(edit db: State, owner: Str, offer_id: Str = "ashas") {
  db.notes.put((offer_id, "1"), Private(owner, Note { text: "Called", at: Moment.epoch() }))
}

test "only its author writes or deletes a note, and they're a recruiter" {
  expect is_allowed("riya", db => put_note(edit db, "riya"))
  expect not is_allowed("riya", db => put_note(edit db, "admin"))
  expect not is_allowed("asha", db => put_note(edit db, "asha"))

  var noted = sample_state()
  put_note(edit noted, "riya")
  expect is_allowed("riya", before: noted, db => db.notes.clear())
  expect not is_allowed("admin", before: noted, db => db.notes.clear())
}

test "nobody edits a note, not even its author" {
  var noted = sample_state()
  put_note(edit noted, "riya")
  reworded = Private("riya", Note { text: "Never called", at: Moment.epoch() })
  expect not is_allowed("riya", before: noted, db => db.notes.put(("ashas", "1"), reworded))
}

test "every reply and note belongs to an offer" {
  expect not is_allowed("riya", db => put_note(edit db, "riya", offer_id: "nobodys"))
  practice = State { ..sample_state(), is_practice: true }
  expect not is_allowed("admin", before: practice, db => {
    db.offers.clear()
    db.intakes.clear()
    db.is_practice = false
  })
}

test "an offer is only deleted in its first week, before any reply, note or outcome" {
  var silent = sample_state()
  silent.replies.clear()
  expect is_allowed("riya", on_day: "2027-02-07", before: silent, db => db.offers.clear())
  expect not is_allowed("riya", on_day: "2027-02-08", before: silent, db => db.offers.clear())
  expect not is_allowed("riya", on_day: "2027-02-07", db => erase(edit db))

  var noted = copy silent
  put_note(edit noted, "riya")
  expect not is_allowed("riya", on_day: "2027-02-07", before: noted, db => {
    db.notes.clear()
    db.offers.clear()
  })

  made_new = Offer { ..offer_to("asha"), added_on: day("2027-03-10") }
  expect not is_allowed("riya", before: silent, db => db.offers.put("ashas", made_new))
  silent.offers.put("ashas", Offer { ..offer_to("asha"), outcome: :joined })
  expect not is_allowed("riya", on_day: "2027-02-07", before: silent, db => db.offers.clear())
}

test "after its first week or a reply, an offer keeps its address" {
  expect is_allowed("riya", db => db.offers.put("ashas", Offer { ..offer_to("asha"), name: "A" }))

  var state = sample_state()
  (has_reply, on_day) = (each(true, false), each("2027-02-07", "2027-02-08", "2027-03-10"))
  if not has_reply { state.replies.clear() }
  is_saved = is_allowed(each("riya", "admin"), on_day: on_day, before: state, db => {
    db.offers.put("ashas", offer_to("bala"))
  })

  expect is_saved == (on_day == "2027-02-07" and not has_reply)
}

fn move_july(edit db: State, to: Str) {
  db.intakes.put("july", Intake { name: "July", starts_on: day(to), seats: 10 })
  if db.offers.has("ashas") { db.untold.put("ashas", day(to)) }
}

test "a joining date doesn't move into the past, or after an outcome" {
  empty = State { intakes: sample_state().intakes }
  expect is_allowed("riya", before: empty, db => move_july(edit db, "2027-03-10"))
  expect not is_allowed(
    "riya",
    before: each(empty, sample_state()),
    db => move_july(edit db, "2027-03-09"),
  )

  var closed = sample_state()
  closed.offers.put("ashas", Offer { ..offer_to("asha"), outcome: :joined })
  expect not is_allowed("riya", before: closed, db => move_july(edit db, "2027-12-01"))
}

// Whether Asha, who's to join on 5 July, may be given that date instead.
fn may_join_on(date: Str, on_day: Str, is_moved: Bool) -> Bool {
  is_allowed("admin", on_day: on_day, db => {
    intake_id = if is_moved { "another" } else { "july" }
    db.intakes.put(intake_id, Intake { name: "New", starts_on: day(date), seats: 10 })
    db.offers.put("ashas", Offer { ..offer_to("asha"), intake_id })
    db.untold.put("ashas", day(date))
  })
}

test "nobody's joining date is brought forward to less than 14 days away" {
  is_moved = each(true, false)
  expect may_join_on("2027-06-24", "2027-06-10", is_moved)
  expect not may_join_on(each("2027-06-10", "2027-06-23"), "2027-06-10", is_moved)
  expect may_join_on(each("2027-07-05", "2027-07-06"), "2027-07-01", is_moved)
  expect not may_join_on("2027-07-04", "2027-07-01", is_moved)
}

test "whoever is given a new joining date is listed as still to be told it" {
  intake_id = each("july", "another")
  listed = each(none, some(day("2027-07-05")), some(day("2027-08-02")))
  is_saved = is_allowed("riya", db => {
    db.intakes.put(intake_id, Intake { name: "New", starts_on: day("2027-08-02"), seats: 10 })
    db.offers.put("ashas", Offer { ..offer_to("asha"), intake_id })
    if listed is some(date) { db.untold.put("ashas", date) }
  })

  expect is_saved == (listed == day("2027-08-02"))
}

test "someone is listed with their own date, and nobody's request takes them off the list" {
  var waiting = sample_state()
  move_july(edit waiting, "2027-08-02")
  expect is_allowed("", before: waiting, db => db.untold.clear())
  expect not is_allowed(each("asha", "riya", "admin"), before: waiting, db => db.untold.clear())
  expect not is_allowed(each("riya", ""), before: waiting, db => {
    db.untold.put(each("ashas", "nobodys"), day("2027-07-05"))
  })
}

test "an outcome isn't recorded in the same change that puts its date off" {
  put_off = resumed("2027-07-10", [spell("2027-02-01", "2027-07-05")])
  outcome: Outcome? = each(none, some(Outcome.did_not_join))
  is_saved = is_allowed("riya", on_day: "2027-07-10", db => {
    move_july(edit db, "2027-12-01")
    db.offers.put("ashas", Offer { ..put_off, outcome })
  })

  expect is_saved == (outcome is none)
}

test "an offer that has an outcome isn't moved" {
  var state = sample_state()
  state.intakes.put("pune", Intake { name: "Pune", starts_on: day("2027-07-05"), seats: 10 })
  offer = Offer { ..offer_to("asha"), outcome: each(none, some(Outcome.joined)) }
  state.offers.put("ashas", offer)
  is_saved = is_allowed("riya", on_day: "2027-07-10", before: state, db => {
    db.offers.put("ashas", Offer { ..offer, intake_id: "pune" })
  })

  expect is_saved == (offer.outcome is none)
}

test "a new offer is asked from today, for an intake that's still to come" {
  with_a_past = each(
    Offer { ..new_offer(), added_on: day("2027-03-09") },
    Offer { ..new_offer(), added_on: day("2027-03-11") },
    Offer { ..new_offer(), resumed_on: day("2027-01-01") },
    Offer { ..new_offer(), times_reissued: 1 },
    Offer { ..new_offer(), earlier_spells: [spell("2027-01-01", "2027-02-01")] },
  )
  expect not is_allowed("riya", db => db.offers.put("balas", with_a_past))

  for (date, is_in_time) in [("2027-07-04", true), ("2027-07-05", false)] {
    late = Offer { ..new_offer(), added_on: day(date) }
    expect is_allowed("riya", on_day: date, db => db.offers.put("balas", late)) == is_in_time
  }
}

// Asha's offer, with these earlier spells and its checks resumed on that day.
fn resumed(on_day: Str, earlier_spells: [Spell]) -> Offer {
  Offer { ..offer_to("asha"), earlier_spells, resumed_on: day(on_day) }
}

// Asha was asked in February, and has been again since May.
fn put_off_once() -> State {
  var state = sample_state()
  state.offers.put("ashas", resumed("2027-05-01", [spell("2027-02-01", "2027-03-01")]))
  state
}

test "changing an offer doesn't change the days on which it has been asked" {
  february = spell("2027-02-01", "2027-03-01")
  rewritten = each(
    offer_to("asha"),
    Offer { ..offer_to("asha"), earlier_spells: [february] },
    resumed("2027-05-01", []),
    resumed("2027-05-01", [spell("2027-02-01", "2027-04-01")]),
    resumed("2027-06-10", [february]),
    resumed("2027-06-10", [february, spell("2027-05-01", "2027-07-05")]),
  )

  expect not is_allowed("admin", on_day: "2027-06-10", before: put_off_once(), db => {
    db.offers.put("ashas", rewritten)
  })
}

// Whether Asha's offer may become this on 10 September, as she's given a date in December.
fn may_put_off(offer: Offer, is_moved: Bool) -> Bool {
  is_allowed("riya", on_day: "2027-09-10", before: put_off_once(), db => {
    intake_id = if is_moved { "december" } else { "july" }
    db.intakes.put(intake_id, Intake { name: "Later", starts_on: day("2027-12-01"), seats: 10 })
    db.offers.put("ashas", Offer { ..offer, intake_id })
    db.untold.put("ashas", day("2027-12-01"))
  })
}

test "a date that has passed is only put off with each spell kept, and the next begun today" {
  (february, summer) = (spell("2027-02-01", "2027-03-01"), spell("2027-05-01", "2027-07-05"))
  is_moved = each(true, false)
  expect may_put_off(resumed("2027-09-10", [february, summer]), is_moved)

  rewritten = each(
    resumed("2027-05-01", [february]),
    resumed("2027-09-10", [summer]),
    resumed("2027-09-10", [february, spell("2027-02-01", "2027-07-05")]),
    resumed("2027-09-10", [february, spell("2027-05-01", "2027-09-10")]),
    resumed("2027-08-01", [february, summer]),
  )
  expect not may_put_off(rewritten, is_moved)
}

test "an offer isn't moved to an intake that has started, which would erase its silences" {
  var state = sample_state()
  state.intakes.put("march", Intake { name: "March", starts_on: day("2027-03-01"), seats: 10 })
  moved = Offer { ..offer_to("asha"), intake_id: "march" }
  expect not is_allowed("riya", before: state, db => {
    db.offers.put("ashas", moved)
    db.untold.put("ashas", day("2027-03-01"))
  })

  // August is later than her own date, so no notice is due for that.
  state.intakes.put("august", Intake { name: "August", starts_on: day("2027-08-02"), seats: 10 })
  intake_id = each("march", "august")
  late = Offer { ..resumed("2027-09-10", [spell("2027-02-01", "2027-07-05")]), intake_id }
  expect not is_allowed("riya", on_day: "2027-09-10", before: state, db => {
    db.offers.put("ashas", late)
    db.untold.put("ashas", state.intakes.get(intake_id)?.starts_on else panic("it was just added"))
  })
}

// ## Reissues

// The month of the one reply in `sample_state`.
const reply_month = YearMonth { year: 2027, month: 2 }

// Reissues Asha's offer to Bala, just as the rules want it done.
fn reissue(edit db: State, by: Str = "admin", on_day: Str = "2027-03-10") {
  at = day(on_day).start_of_day()
  record = Reissue { admin_id: by, at, reason: "Typo", old_address: "asha@example.com" }
  db.reissues.put(("ashas", 1), record)
  if db.replies.get(("ashas", reply_month)) is some(reply) {
    db.set_aside.put(("ashas", 1, reply_month), reply)
  }

  db.replies.clear()
  offer = Offer { ..resumed(on_day, []), address: "bala@example.com", times_reissued: 1 }
  db.offers.put("ashas", offer)
}

test "only an admin reissues an offer, and only before its joining date" {
  (by, on_day) = (each("admin", "riya", "asha"), each("2027-07-04", "2027-07-05"))
  is_saved = is_allowed(by, on_day: on_day, db => reissue(edit db, by: by, on_day: on_day))
  expect is_saved == (by == "admin" and on_day == "2027-07-04")
}

test "a reissued offer is asked afresh at a new address, and nothing else about it changes" {
  expect not is_allowed("admin", db => {
    reissue(edit db)
    _ = db.offers.update("ashas", offer => match each(0..6) {
      0 => offer.address = "asha@example.com"
      1 => offer.resumed_on = none
      2 => offer.earlier_spells = [spell("2027-02-01", "2027-03-10")]
      3 => offer.added_on = day("2027-03-10")
      4 => offer.name = "Bala"
      else => offer.times_reissued = 0
    })
  })
}

test "a reissue is recorded truly, and no record is made up" {
  expect not is_allowed("admin", db => {
    reissue(edit db)
    record = db.reissues.get(("ashas", 1)) else panic("it was just saved")
    match each(0..5) {
      0 => db.reissues.clear()
      1 => db.reissues.put(("ashas", 1), Reissue { ..record, admin_id: "riya" })
      2 => db.reissues.put(("ashas", 1), Reissue { ..record, at: Moment.epoch() })
      3 => db.reissues.put(("ashas", 1), Reissue { ..record, old_address: "mal@example.com" })
      else => db.reissues.put(("ashas", 2), record)
    }
  })
}

test "a reissue sets every reply aside, as it was" {
  expect not is_allowed("admin", db => {
    reissue(edit db)
    reply = db.set_aside.get(("ashas", 1, reply_month)) else panic("it was just saved")
    match each(0..4) {
      0 => db.set_aside.clear()
      1 => db.set_aside.put(("ashas", 1, YearMonth { year: 2027, month: 1 }), reply)
      2 => db.set_aside.put(("ashas", 1, reply_month), Private("asha", a_reply(:withdrawing)))
      else => {
        db.set_aside.clear()
        db.replies.put(("ashas", reply_month), reply)
      }
    }
  })
}

test "a reissue's record and its replies stay, and still rule out an edit of the address" {
  var reissued = sample_state()
  reissue(edit reissued, on_day: "2027-02-03")
  expect not is_allowed("admin", on_day: "2027-02-04", before: reissued, db => match each(0..4) {
    0 => db.reissues.clear()
    1 => db.set_aside.clear()
    2 => _ = db.reissues.update(("ashas", 1), record => { record.reason = "Another" })
    else => _ = db.offers.update("ashas", offer => { offer.address = "mal@example.com" })
  })
}

test "a reissue ends the first week, even with no reply" {
  var reissued = sample_state()
  reissued.replies.clear()
  reissue(edit reissued, on_day: "2027-02-03")
  expect not is_allowed("admin", on_day: "2027-02-04", before: reissued, db => {
    if each(true, false) {
      db.reissues.clear()
      db.offers.clear()
    } else {
      _ = db.offers.update("ashas", offer => { offer.address = "mal@example.com" })
    }
  })
}

test "a reissue's record, and what it set aside, belong to an offer" {
  var practice = State { ..sample_state(), is_practice: true }
  reissue(edit practice)
  expect not is_allowed("admin", before: practice, db => {
    erase(edit db)
    if each(true, false) { db.reissues.clear() } else { db.set_aside.clear() }
    db.is_practice = false
  })
}

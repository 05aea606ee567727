// What the scenes share. A scene starts on 1 March 2027.
import calls { Edit, ExportCall, Seen }
import email { Email }
import test_tabs { BrowserTab, css }
import time { Date }
import server/scenarios { Checkpoint, TestClient, checkpoint, move_clock, wait }
import ./account { joined, signed_in }
import ../share/answers { Answer, Outcome, Reason, Response }
import ./checks { Said }
import ./contacts { Contact }
import ./intakes { Plan }
import ./offers
import ./outcomes { ShownOutcome }
import ./patterns
import ./profile
import ./reissues
import ./rescheduling
import ./responses { Spell }

pub fn day(text: Str) -> Date { Date.parse(text) else panic("{text} isn't a date") }

pub fn spell(from: Str, until: Str) -> Spell { Spell { from: day(from), until: day(until) } }

pub fn admin() -> TestClient { signed_in("admin") }

// A pattern starts out needing ten past cases, which would take a large cast.
pub fn make_three_cases_enough() {
  _ = admin().send(Server.patterns.set_min_cases(Edit.of(10, 3)))
}

pub fn add_intake(name: Str, starts_on: Str, seats: Int = 10) -> Text {
  admin().send(Server.intakes.add(Plan { name, starts_on: day(starts_on), seats }))
}

// An intake for a scene that only needs one that's months away.
pub fn add_september() -> Text { add_intake("September", "2027-09-01") }

pub fn contact(name: Str) -> Contact {
  email = Email.read("{name}@example.com") else panic("that's an address")
  Contact { name, email, college: "NIT Trichy" }
}

// Returns the offer's id.
pub fn add_offer(intake_id: Str, name: Str) -> Text {
  admin().send(Server.offers.add(intake_id, contact(name)))
}

// Moves the clock to 11:30 on that day, in India. A session lasts 30 days, so sign in again after.
pub fn go_to(date: Str) {
  now = Moment.checked_from_ms(checkpoint().at) else panic("that's a time")
  move_clock(day(date).start_of_day() + 6h - now)
}

// The call that answers the check which this graduate can see now.
pub fn answering(
  graduate: TestClient,
  answer: Answer,
  comment: Str = "",
  reason: Reason? = none,
) -> ExportCall<()> {
  check = graduate.send(Server.checks.mine())?.check else panic("no check is open")
  Server.checks.answer(Seen.of(check), Said { answer, reason, comment })
}

pub fn says(name: Str, answer: Answer, comment: Str = "", reason: Reason? = none) {
  graduate = signed_in(name)
  graduate.send(answering(graduate, answer, comment, reason))
}

// Gives someone an offer and an account, and returns the offer's id.
pub fn add_graduate(intake_id: Str, name: Str) -> Text {
  _ = joined(name)
  add_offer(intake_id, name)
}

// The call that records the first outcome of each of these offers.
pub fn recording(ids: [Text], outcome: Outcome) -> ExportCall<()> {
  Server.outcomes.record(ids.map(id => ShownOutcome { id, outcome: none }), outcome)
}

// The call that gives an intake another joining date.
pub fn setting_date(id: Str, date: Str) -> ExportCall<Plan> {
  plan = admin().send(Server.intakes.heading(id)).plan
  Server.rescheduling.edit_plan(id, Edit.of(plan, Plan { ..plan, starts_on: day(date) }))
}

// Gives an offer another joining date, by a move to a new intake or else by editing its own.
pub fn reschedule(id: Str, intake_id: Str, date: Str, is_moved: Bool) {
  if is_moved {
    admin().send(Server.rescheduling.move(id, Seen.of(intake_id), add_intake("Another", date)))
  } else {
    _ = admin().send(setting_date(intake_id, date))
  }
}

// The call that reissues an offer to that person's address.
pub fn reissuing(id: Str, to: Str, reason: Str = "Typo") -> ExportCall<()> {
  seen = Seen.of(admin().send(Server.profile.of_offer(id)).contact)
  Server.reissues.add(id, seen, contact(to).email, reason)
}

// A graduate's responses, the newest first, each after its month's number.
pub fn history_of(name: Str) -> List<(Int, Response)> {
  offer = signed_in(name).send(Server.checks.mine()) else panic("they have no offer")
  offer.history.map(entry => (Int(entry.month.month), entry.response))
}

// Lets the mail that's waiting go out, so that what comes after this checkpoint is new.
pub fn after_mail() -> Checkpoint {
  wait(30s)
  checkpoint()
}

// Each mail to that person since then, with its headers.
pub fn mails_to(name: Str, since: Checkpoint) -> List<Text> {
  since.outgoing_calls("MAIL {name}@example.com").map(call => call.text)
}

// The rows of the table with that label, each with a bar between its cells.
pub fn rows(tab: BrowserTab, table: Str, columns: Int) -> List<Text> {
  tab.texts(css(`table[aria-label="` + table + `"] tbody td`))
    .chunks(columns)
    .map(it => it.join("|"))
}

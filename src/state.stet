// What the server saves. Rows are held in memory, and each change is synced to a log on disk before
// the reply is sent. rules.stet has the rules that every change has to follow.
import time { Date, YearMonth }
import server/members
import server/private_rows { Private }
import server/saved_state
import server/store
import ../share/answers { Answer, Outcome, Reason }
import ./rates { MinCases }
import ./responses { MonthResponse, Spell }
import ./roles { Role }
import ./rules

// A form shows the message that follows each `where`.
pub type UserName = Text
  where not it.is_blank() and it.char_count() <= 100, "Enter a name of up to 100 characters."

// `address` is the email address that the account signs in with, in lowercase.
pub data Account { name: UserName, address: Text }

pub fn Account.new(name: UserName, email: Str) -> Account {
  Account { name, address: email.lower_ascii() }
}

pub data AccountIndexes { address: store.Index<Text> }

pub AccountIndexes is store.Indexes<Text, Account> {
  fn add_keys(edit self, _id: Text, account: Account) { @address.add(account.address) }
}

pub type IntakeName = Text
  where not it.is_blank() and it.char_count() <= 80, "Enter a name of up to 80 characters."

pub type Seats = Int where 1 <= it <= 100_000, "Enter a number from 1 to 100,000."

// A batch of graduates who start on the same day. `seats` is how many the firm wants to arrive.
pub data Intake { name: IntakeName, starts_on: Date, seats: Seats }

pub type College = Text where it.char_count() <= 120, "Keep the college to 120 characters."

// `address` is an email address in lowercase. The account that has it holds the offer.
pub data Offer {
  intake_id: Text,
  name: UserName,
  address: Text,
  college: College,
  added_on: Date,
  outcome: Outcome? = none,

  // If the checks stopped at a joining date that was then put off, these are the times in which
  // they ran before, and the day that they last started again. A reissue starts them again too,
  // with no earlier spells.
  earlier_spells: List<Spell> = [],
  resumed_on: Date? = none,
  times_reissued: Int = 0,
}

pub fn Offer.asked_from(self) -> Date { @resumed_on else @added_on }

// The times in which its holder is asked, if they're to join on that day.
pub fn Offer.spells(self, starts_on: Date) -> List<Spell> {
  @earlier_spells + [Spell { from: @asked_from(), until: starts_on }]
}

// Its holder's responses, the oldest first.
pub fn Offer.trail(
  self,
  intake: Intake,
  replies: Map<YearMonth, Reply>,
  today: Date,
) -> List<MonthResponse> {
  given = Map.of(replies.keys(), month => (month, replies[month].answer))
  responses.trail(@spells(intake.starts_on), given, today)
}

// `recorded` finds an intake's offers that have an outcome.
pub data OfferIndexes {
  intake: store.Index<Text>,
  recorded: store.Index<Text>,
  address: store.Index<Text>,
}

pub OfferIndexes is store.Indexes<Text, Offer> {
  fn add_keys(edit self, _id: Text, offer: Offer) {
    @intake.add(offer.intake_id)
    if offer.outcome is not none { @recorded.add(offer.intake_id) }
    @address.add_unique(offer.address)
  }
}

pub type Comment = Text where it.char_count() <= 500, "Keep it to 500 characters."

// `at` is when they first answered that month, or last changed to a colder answer.
pub data Reply { answer: Answer, reason: Reason?, comment: Comment, at: Moment }

pub type NoteText = Text
  where not it.is_blank() and it.char_count() <= 2_000, "Write a note of up to 2,000 characters."

pub data Note { text: NoteText, at: Moment }

pub type ReissueReason = Text
  where not it.is_blank() and it.char_count() <= 500, "Give a reason of up to 500 characters."

pub data Reissue { admin_id: Text, at: Moment, reason: ReissueReason, old_address: Text }

pub data ReissueIndexes { old_address: store.Index<Text> }

pub ReissueIndexes is store.Indexes<(Text, Int), Reissue> {
  fn add_keys(edit self, _key: (Text, Int), record: Reissue) {
    @old_address.add(record.old_address)
  }
}

pub type State {
  // by id
  pub accounts: store.Table<Text, Account, store.InMemory, AccountIndexes> = store.Table(),
  pub intakes: store.Table<Text, Intake> = store.Table(),                              // by id
  pub offers: store.Table<Text, Offer, store.InMemory, OfferIndexes> = store.Table(),  // by id

  // By offer and month. Each is owned by the account that wrote it.
  pub replies: store.Table<(Text, YearMonth), Private<Reply>> = store.Table(),

  // By offer and id. Each is owned by the recruiter who wrote it.
  pub notes: store.Table<(Text, Text), Private<Note>> = store.Table(),

  // By offer and number. An offer's first reissue is 1.
  pub reissues: store.Table<(Text, Int), Reissue, store.InMemory, ReissueIndexes> = store.Table(),

  // The replies that each reissue took out of `replies`, by its key and their month.
  pub set_aside: store.Table<(Text, Int, YearMonth), Private<Reply>> = store.Table(),

  // By offer. Each is a new joining date, and stays until the relay has taken a mail that gives it.
  pub untold: store.Table<Text, Date> = store.Table(),

  pub min_cases: MinCases = 10,   // A pattern with fewer past cases is unknown.
  pub is_practice: Bool = false,  // If so, every intake is made up.
  pub last_round: Date? = none,   // of reminders
}

pub State is store.Tables

// Whether this is `was`, apart from perhaps one offer.
pub spec fn State.differs_only_at_offer(self, was: State, id: Str) -> Bool {
  @offers.differs_only_at(was.offers, id) and identical(self, State { ..was, offers: @offers })
}

pub const database = saved_state.Database<State>.new()

// Users sign in with an email address that they've shown is theirs. Their session is in a cookie.
pub const store_options: saved_state.Options = saved_state.Options {
  members: members.Options {
    token_transport: :cookie,
    names: :confirmed_emails,
    top_role: Role.admin.rank(),  // So that an admin who leaves can be removed by another.
  },
}

pub State is saved_state.Stored {
  keeps_members = true
  keeps_jobs = true
  staff_role = Role.recruiter.rank()  // The lowest rank for an export that takes `Staff`.

  // This runs after every change, whichever mutation, job or sign-up made it. If a rule is broken,
  // nothing is saved.
  fn rules(before: State, after: State, edit tx: saved_state.Tx) {
    // A new table won't compile until it's listed here, so that it isn't left without a rule.
    State {
      accounts: _,
      intakes: _,
      offers: _,
      replies: _,
      notes: _,
      reissues: _,
      set_aside: _,
      untold: _,
      min_cases: _,
      is_practice: _,
      last_round: _,
    } = after

    kept_accounts = tx.keeps_rule(
      "an account keeps its address, and only a recruiter can set up someone else's",
      rules.accounts_stay_theirs(before, after, tx),
    )
    proved require kept_accounts

    // This one is only checked, since it's the members library that saves a login.
    tx.guard_rule(
      "a new account has the address that it signs in with",
      rules.new_accounts_match_logins(before, after, tx),
    )

    kept_records = tx.keeps_rule(
      "only recruiters change the records",
      rules.only_recruiters_keep_records(before, after, tx),
    )
    proved require kept_records

    kept_settings =
      tx.keeps_rule("only an admin changes the settings", rules.only_admins_set(before, after, tx))
    proved require kept_settings

    kept_practice = tx.keeps_rule(
      "practice starts and ends with no intakes",
      rules.practice_stays_apart(before, after),
    )
    proved require kept_practice

    // That one change makes up a history or erases it, which the rules below would refuse.
    if after.is_practice != before.is_practice { return }

    kept_own_replies =
      tx.keeps_rule("nobody answers for someone else", rules.only_holders_reply(before, after, tx))
    proved require kept_own_replies

    kept_own_notes = tx.keeps_rule(
      "only its author writes or deletes a note, and nobody edits one",
      rules.notes_stay_theirs(before, after, tx),
    )
    proved require kept_own_notes

    kept_past_replies = tx.keeps_rule(
      "only an open check can be answered",
      rules.only_open_checks_change(before, after, tx),
    )
    proved require kept_past_replies

    kept_outcomes = tx.keeps_rule(
      "no outcome is recorded before the joining date",
      rules.outcomes_wait_for_the_day(before, after, tx),
    )
    proved require kept_outcomes

    kept_recorded_offers = tx.keeps_rule(
      "an offer that has an outcome isn't moved",
      rules.outcomes_stay_put(before, after),
    )
    proved require kept_recorded_offers

    kept_dates = tx.keeps_rule(
      "a joining date doesn't move into the past, or after an outcome",
      rules.dates_stay_true(before, after, tx),
    )
    proved require kept_dates

    kept_notice = tx.keeps_rule(
      "nobody's joining date is brought forward to less than 14 days away",
      rules.dates_give_notice(before, after, tx),
    )
    proved require kept_notice

    kept_new_dates = tx.keeps_rule(
      "whoever is given a new joining date is listed as still to be told it",
      rules.new_dates_are_listed(before, after),
    )
    proved require kept_new_dates

    kept_untold = tx.keeps_rule(
      "someone is listed with their own date, and nobody's request takes them off the list",
      rules.untold_stay_listed(before, after, tx),
    )
    proved require kept_untold

    kept_new_offers = tx.keeps_rule(
      "a new offer is asked from today, for an intake that's still to come",
      rules.offers_begin_today(before, after, tx),
    )
    proved require kept_new_offers

    kept_offers_past = tx.keeps_rule(
      "only a reissue changes the days on which an offer has been asked",
      rules.offers_keep_their_past(before, after, tx),
    )
    proved require kept_offers_past

    kept_intakes_past = tx.keeps_rule(
      "changing a joining date doesn't change the days on which anyone has been asked",
      rules.intakes_keep_their_past(before, after, tx),
    )
    proved require kept_intakes_past

    kept_offers = tx.keeps_rule(
      "an offer is only deleted in its first week, before any reply, note, outcome or reissue",
      rules.offers_stand(before, after, tx),
    )
    proved require kept_offers

    kept_holders = tx.keeps_rule(
      "after its first week, a reply or a reissue, only a reissue changes an offer's address",
      rules.offers_keep_their_address(before, after, tx),
    )
    proved require kept_holders

    kept_reissues = tx.keeps_rule(
      "only an admin reissues an offer, before its joining date, and it starts afresh",
      rules.reissues_start_afresh(before, after, tx),
    )
    proved require kept_reissues

    kept_reissue_records = tx.keeps_rule(
      "each reissue is recorded, and that record stays for good",
      rules.reissues_are_recorded(before, after, tx),
    )
    proved require kept_reissue_records

    kept_replies = tx.keeps_rule(
      "a reply is only removed to be set aside by a reissue, and that's for good",
      rules.replies_are_only_set_aside(before, after),
    )
    proved require kept_replies
  }

  // These hold of all the rows, so a new release also tests them on those that it starts with.
  fn invariants(before: State, after: State, edit checks: saved_state.Checks) {
    kept_intakes = checks.keeps_rule(
      "every offer belongs to an intake",
      rules.offers_have_intakes(before, after),
    )
    proved require kept_intakes

    kept_offers = checks.keeps_rule(
      "every reply, note and reissue belongs to an offer",
      rules.have_offers(before, after),
    )
    proved require kept_offers
  }
}

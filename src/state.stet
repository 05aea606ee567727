// What the server saves. Rows are held in memory, and each change is synced to a log on disk before
// the reply is sent. rules.stet has the rules that every change has to follow.
import time { Date }
import server/members
import server/saved_state
import server/store
import ./roles { Role }
import ./rules

// A form shows the message that follows each `where`.
pub type UserName = Text
  where not it.is_blank() and it.char_count() <= 100, "Enter a name of up to 100 characters."

pub type IntakeName = Text
  where not it.is_blank() and it.char_count() <= 80, "Enter a name of up to 80 characters."

pub type Seats = Int where 1 <= it <= 100_000, "Enter a number from 1 to 100,000."

// A batch of graduates who start on the same day. `seats` is how many the firm wants to arrive.
pub data Intake { name: IntakeName, starts_on: Date, seats: Seats }

pub type College = Text where it.char_count() <= 120, "Keep the college to 120 characters."

// `address` is an email address in lowercase. The account that has it holds the offer.
pub data Offer { intake_id: Text, name: UserName, address: Text, college: College, added_on: Date }

pub data OfferIndexes { intake: store.Index<Text>, address: store.Index<Text> }

pub OfferIndexes is store.Indexes<Text, Offer> {
  fn add_keys(edit self, _id: Text, offer: Offer) {
    @intake.add(offer.intake_id)
    @address.add_unique(offer.address)
  }
}

pub type State {
  pub names: store.Table<Text, UserName> = store.Table(),                              // by user id
  pub intakes: store.Table<Text, Intake> = store.Table(),                              // by id
  pub offers: store.Table<Text, Offer, store.InMemory, OfferIndexes> = store.Table(),  // by id
}

pub State is store.Tables

pub const database = saved_state.Database<State>.new()

// Users sign in with an email address that they've shown is theirs. Their session is in a cookie.
pub const store_options: saved_state.Options = saved_state.Options {
  members: members.Options {
    token_transport: :cookie,
    names: :confirmed_emails,
    top_role: Role.admin.rank(),  // So that an admin who leaves can be removed by another.
  },
}

pub State is saved_state.Stored {
  keeps_members = true
  keeps_jobs = true
  staff_role = Role.recruiter.rank()  // The lowest rank for an export that takes `Staff`.

  // This runs after every change, whichever mutation, job or sign-up made it. If a rule is broken,
  // nothing is saved.
  fn rules(before: State, after: State, edit tx: saved_state.Tx) {
    // A new table won't compile until it's listed here, so that it isn't left without a rule.
    State { names: _, intakes: _, offers: _ } = after

    kept_names = tx.keeps_rule(
      "only a recruiter can set someone else's name",
      rules.keeps_names(before, after, tx),
    )
    proved require kept_names

    kept_records = tx.keeps_rule(
      "only recruiters change the records",
      rules.only_recruiters_keep_records(before, after, tx),
    )
    proved require kept_records
  }

  // These hold of all the rows, so a new release also tests them on those that it starts with.
  fn invariants(before: State, after: State, edit checks: saved_state.Checks) {
    checks.guard_rule("every offer belongs to an intake", rules.offers_have_intakes(before, after))
  }
}

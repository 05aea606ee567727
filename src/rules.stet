// The rules about how saved rows may change. Each compares the State before and after a change,
// and state.stet applies them all to every change. state.tests breaks each one on purpose.
// They are inline because the prover can then follow each row through a mutation's loops.
import time { Date, YearMonth }
import server/saved_state { Tx }
import ../share/answers { Answer }
import ../share/india
import ./responses { MonthResponse, are_in_order, is_asked }
import ./roles { Role }
import ./state { Offer, State }

fn is_recruiter(tx: Tx) -> Bool { tx.role >= Role.recruiter.rank() }

pub inline fn accounts_stay_theirs(before: State, after: State, tx: Tx) -> Bool {
  after.accounts.all_changes(before.accounts, (id, was, now) => {
    keeps_address = was is none or now is none or was?.address == now?.address
    keeps_address and (id == tx.user_id or is_recruiter(tx))
  })
}

// An offer goes to the account that has its address, so that has to be the one they sign in with.
pub inline fn new_accounts_match_logins(before: State, after: State, tx: Tx) -> Bool {
  after.accounts.all_changes(before.accounts, (id, was, now) => {
    (none, some(account)) = (was, now) else return true
    tx.members.get(id) is some(member) and member.name.lower_ascii() == account.address
  })
}

pub inline fn only_recruiters_keep_records(before: State, after: State, tx: Tx) -> Bool {
  is_recruiter(tx)
    or (after.intakes.all_changes(before.intakes, (_, _, _) => false)
      and after.offers.all_changes(before.offers, (_, _, _) => false)
      and after.notes.all_changes(before.notes, (_, _, _) => false))
}

pub inline fn only_admins_set(before: State, after: State, tx: Tx) -> Bool {
  tx.role >= Role.admin.rank()
    or (after.min_cases == before.min_cases and after.is_practice == before.is_practice)
}

pub inline fn practice_stays_apart(before: State, after: State) -> Bool {
  match (before.is_practice, after.is_practice) {
    (false, true) => before.intakes.size() == 0
    (true, false) => after.intakes.size() == 0
    else => true
  }
}

pub inline fn only_holders_reply(before: State, after: State, tx: Tx) -> Bool {
  after.replies.all_changes(before.replies, ((offer_id, _), _, now) => {
    reply = now else return true
    before.offers.get(offer_id) is some(offer)
      and before.accounts.get(tx.user_id)?.address == offer.address
      and reply.owner == tx.user_id
  })
}

pub inline fn notes_stay_theirs(before: State, after: State, tx: Tx) -> Bool {
  after.notes.all_changes(before.notes, (_, was, now) => match (was, now) {
    (none, some(note)) | (some(note), none) => note.owner == tx.user_id
    else => false
  })
}

pub inline fn only_open_checks_change(before: State, after: State, tx: Tx) -> Bool {
  after.replies.all_changes(before.replies, ((offer_id, month), _, reply) => {
    if reply is none { return true }
    month == india.date(tx.now).year_month()
      and before.offers.get(offer_id) is some(offer)
      and before.intakes.get(offer.intake_id) is some(intake)
      and india.date(tx.now) < intake.starts_on
  })
}

pub inline fn outcomes_wait_for_the_day(before: State, after: State, tx: Tx) -> Bool {
  after.offers.all_changes(before.offers, (_, was, now) => {
    offer = now else return true
    offer.outcome is none
      or (was?.outcome == offer.outcome and was?.intake_id == offer.intake_id)
      or (before.intakes.get(offer.intake_id) is some(intake)
        and intake.starts_on <= india.date(tx.now)
        and after.intakes.get(offer.intake_id)?.starts_on == intake.starts_on)
  })
}

// An outcome is about one joining date, so it has to be cleared before its offer is moved.
pub inline fn outcomes_stay_put(before: State, after: State) -> Bool {
  after.offers.all_changes(before.offers, (_, was, now) => {
    was?.outcome is none or now is none or was?.intake_id == now?.intake_id
  })
}

pub inline fn dates_stay_true(before: State, after: State, tx: Tx) -> Bool {
  after.intakes.all_changes(before.intakes, (id, was, now) => {
    intake = now else return true
    was?.starts_on == intake.starts_on
      or (intake.starts_on >= india.date(tx.now)
        and (was is none or before.offers.count_by(it => it.recorded, id) == 0))
  })
}

inline fn gives_notice(old_date: Date?, new_date: Date?, tx: Tx) -> Bool {
  (some(was), some(now)) = (old_date, new_date) else return true
  now >= was or time.days_between(india.date(tx.now), now) >= 14
}

inline fn joining_date(db: State, offer: Offer?) -> Date? {
  db.intakes.get((try offer).intake_id)?.starts_on
}

// Someone's date can change with their offer, or with its intake.
pub inline fn dates_give_notice(before: State, after: State, tx: Tx) -> Bool {
  after.offers.all_changes(before.offers, (_, was, now) => {
    gives_notice(joining_date(before, was), joining_date(after, now), tx)
  })
    and after.intakes.all_changes(before.intakes, (id, was, now) => {
      gives_notice(was?.starts_on, now?.starts_on, tx)
        or before.offers.count_by(it => it.intake, id) == 0
    })
}

inline fn is_listed_if_changed(before: State, after: State, offer_id: Str) -> Bool {
  was = joining_date(before, before.offers.get(offer_id)) else return true
  now = joining_date(after, after.offers.get(offer_id)) else return true
  now == was or after.untold.get(offer_id) == now
}

// Practice mails nobody, so it has nobody to tell.
pub inline fn new_dates_are_listed(before: State, after: State) -> Bool {
  if after.is_practice { return true }
  after.offers.all_changes(before.offers, (id, _, _) => is_listed_if_changed(before, after, id))
    and after.intakes.all_changes(before.intakes, (id, was, now) => {
      was is none or was?.starts_on == now?.starts_on or all_are_listed(before, after, id)
    })
}

// A rule tests an intake's offers by these ids, but its proof is about every offer in the table.
// This claim joins the two. It's apart from rescheduling.stet's copy, which the rules check.
fn offer_ids_in(db: State, intake_id: Str) -> List<Text> {
  claim every id: Text {
    result.has(id) == (db.offers.row(id)?.intake_id == intake_id)
  }

  db.offers.all_with_key(it => it.intake, intake_id).keys()
}

fn all_are_listed(before: State, after: State, intake_id: Str) -> Bool {
  claim result == every id: Text {
    if before.offers.row(id)?.intake_id == intake_id { is_listed_if_changed(before, after, id) }
  }

  offer_ids_in(before, intake_id).all(id => is_listed_if_changed(before, after, id))
}

// The mail's job has no user. A rule can't see whether it sent anything, so notices.stet claims
// that.
pub inline fn untold_stay_listed(before: State, after: State, tx: Tx) -> Bool {
  after.untold.all_changes(before.untold, (id, _, date) => {
    date == joining_date(after, after.offers.get(id)) or (date is none and tx.user_id == "")
  })
}

pub inline fn offers_begin_today(before: State, after: State, tx: Tx) -> Bool {
  after.offers.all_changes(before.offers, (_, was, now) => {
    (none, some(offer)) = (was, now) else return true
    offer.added_on == india.date(tx.now)
      and offer.earlier_spells.is_empty()
      and offer.resumed_on is none
      and offer.times_reissued == 0
      and after.intakes.get(offer.intake_id) is some(intake)
      and india.date(tx.now) < intake.starts_on
  })
}

// Whether someone was asked on the same days until today, as their offer and its joining date were
// and as they are now. Either those days are left alone, or the checks start again today.
pub fn has_same_past(was: Offer, old_date: Date, now: Offer, new_date: Date, today: Date) -> Bool {
  is_left_alone = now.earlier_spells == was.earlier_spells
    and now.asked_from() == was.asked_from()
    and (new_date == old_date or (today <= old_date and today <= new_date))
  starts_again = old_date <= today <= new_date
    and now.earlier_spells == was.spells(old_date)
    and now.resumed_on == today
  is_left_alone or starts_again
}

// A change that keeps the same past never makes me silent for a month that's over, or erases one.
pub proof fn past_silences_stay(
  was: Offer,
  old_date: Date,
  now: Offer,
  new_date: Date,
  today: Date,
  given: Map<YearMonth, Answer>,
  month: YearMonth,
) {
  require are_in_order(was.spells(old_date), today),
    has_same_past(was, old_date, now, new_date, today)
  claim are_in_order(now.spells(new_date), today)
  claim if month < today.year_month() {
    silence = MonthResponse { month, response: :silent }
    responses.trail(now.spells(new_date), given, today).has(silence)
      == responses.trail(was.spells(old_date), given, today).has(silence)
  }

  prove are_in_order(now.spells(new_date), today)
  prove every day: Int {
    if day < today.day_number() {
      is_asked(now.spells(new_date), day) == is_asked(was.spells(old_date), day)
    }
  }

  if month < today.year_month() {
    responses.same_days_same_chance(month, was.spells(old_date), now.spells(new_date), today)
  }
}

// An offer that's new or gone has no past to keep, and one with no intake breaks an invariant.
inline fn keeps_its_past(before: State, after: State, offer_id: Str, tx: Tx) -> Bool {
  (some(was), some(now)) =
    (before.offers.get(offer_id), after.offers.get(offer_id)) else return true
  old_intake = before.intakes.get(was.intake_id) else return true
  new_intake = after.intakes.get(now.intake_id) else return true
  has_same_past(was, old_intake.starts_on, now, new_intake.starts_on, india.date(tx.now))
}

pub inline fn offers_keep_their_past(before: State, after: State, tx: Tx) -> Bool {
  after.offers.all_changes(before.offers, (id, _, _) => {
    is_reissued(before, after, id) or keeps_its_past(before, after, id, tx)
  })
}

// The last spell ends on the intake's date, so it can be changed without touching the offer.
pub inline fn intakes_keep_their_past(before: State, after: State, tx: Tx) -> Bool {
  after.intakes.all_changes(before.intakes, (id, was, now) => {
    was is none or was?.starts_on == now?.starts_on or all_keep_their_past(before, after, id, tx)
  })
}

fn all_keep_their_past(before: State, after: State, intake_id: Str, tx: Tx) -> Bool {
  claim result == every id: Text {
    if before.offers.row(id)?.intake_id == intake_id { keeps_its_past(before, after, id, tx) }
  }

  offer_ids_in(before, intake_id).all(id => keeps_its_past(before, after, id, tx))
}

// A reissue ends the first week.
inline fn is_new_and_unanswered(db: State, id: Str, offer: Offer, tx: Tx) -> Bool {
  time.days_between(offer.added_on, india.date(tx.now)) < 7
    and db.reissues.count_under(id) == 0
    and db.replies.count_under(id) == 0
    and db.set_aside.count_under(id) == 0
}

pub inline fn offers_stand(before: State, after: State, tx: Tx) -> Bool {
  after.offers.all_changes(before.offers, (id, was, now) => {
    offer = was else return true
    if now is some(kept) { return kept.added_on == offer.added_on }
    is_new_and_unanswered(before, id, offer, tx)
      and before.notes.count_under(id) == 0
      and offer.outcome is none
  })
}

pub inline fn offers_keep_their_address(before: State, after: State, tx: Tx) -> Bool {
  after.offers.all_changes(before.offers, (id, was, now) => {
    offer = was else return true
    now?.address == offer.address
      or is_new_and_unanswered(before, id, offer, tx)
      or is_reissued(before, after, id)
  })
}

// Whether this change reissues that offer. The three rules below say all that then has to hold.
inline fn is_reissued(before: State, after: State, id: Str) -> Bool {
  before.offers.get(id) is some(was)
    and after.offers.get(id) is some(now)
    and now.times_reissued != was.times_reissued
}

pub inline fn reissues_start_afresh(before: State, after: State, tx: Tx) -> Bool {
  after.offers.all_changes(before.offers, (id, was, now) => {
    if not is_reissued(before, after, id) { return true }
    (some(offer), some(reissued)) = (was, now) else return true
    afresh = Offer {
      ..offer,
      address: reissued.address,
      earlier_spells: [],
      resumed_on: india.date(tx.now),
      times_reissued: offer.times_reissued + 1,
    }

    tx.role >= Role.admin.rank()
      and before.intakes.get(offer.intake_id) is some(intake)
      and india.date(tx.now) < intake.starts_on
      and reissued.address != offer.address
      and reissued == afresh
      and after.replies.count_under(id) == 0
  })
}

// Whether this change makes that offer's reissue with that number.
inline fn makes_reissue(before: State, after: State, id: Str, number: Int) -> Bool {
  is_reissued(before, after, id) and after.offers.get(id)?.times_reissued == number
}

pub inline fn reissues_are_recorded(before: State, after: State, tx: Tx) -> Bool {
  after.offers.all_changes(before.offers, (id, was, now) => {
    if not is_reissued(before, after, id) { return true }
    now is some(offer)
      and after.reissues.get((id, offer.times_reissued)) is some(record)
      and record.admin_id == tx.user_id
      and record.at == tx.now
      and was?.address == record.old_address
  })
    and after.reissues.all_changes(before.reissues, ((id, number), was, _) => {
      was is none and makes_reissue(before, after, id, number)
    })
}

pub inline fn replies_are_only_set_aside(before: State, after: State) -> Bool {
  after.replies.all_changes(before.replies, ((id, month), was, now) => {
    now is not none
      or (is_reissued(before, after, id)
        and after.offers.get(id) is some(offer)
        and after.set_aside.get((id, offer.times_reissued, month)) == was)
  })
    and after.set_aside.all_changes(before.set_aside, ((id, number, month), was, now) => {
      was is none
        and makes_reissue(before, after, id, number)
        and now == before.replies.get((id, month))
    })
}

pub inline fn offers_have_intakes(before: State, after: State) -> Bool {
  after.offers.all_new_values(before.offers, offer => offer.intake_id, id => after.intakes.has(id))
    and after.intakes.all_changes(before.intakes, (id, _, _) => {
      after.intakes.has(id) or after.offers.count_by(it => it.intake, id) == 0
    })
}

pub inline fn have_offers(before: State, after: State) -> Bool {
  after.replies.all_changes(
    before.replies,
    ((id, _), _, reply) => reply is none or after.offers.has(id),
  )
    and after.notes.all_changes(
      before.notes,
      ((id, _), _, note) => note is none or after.offers.has(id),
    )
    and after.reissues.all_changes(
      before.reissues,
      ((id, _), _, record) => record is none or after.offers.has(id),
    )
    and after.set_aside.all_changes(
      before.set_aside,
      ((id, _, _), _, reply) => reply is none or after.offers.has(id),
    )
    and after.offers.all_changes(before.offers, (id, _, _) => {
      after.offers.has(id)
        or (after.replies.count_under(id) == 0
          and after.notes.count_under(id) == 0
          and after.reissues.count_under(id) == 0
          and after.set_aside.count_under(id) == 0)
    })
}

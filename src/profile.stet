// All that recruiters know about one graduate.
import time { Date }
import server/backend { Now, Staff }
import server/http { Request }
import server/members { Members }
import ../share/india
import ./access
import ./account
import ./checks { Entry, Said }
import ./contacts { Contact }
import ./corrections
import ./holders
import ./intakes { Heading }
import ./roles { Role }
import ./roster { Graduate }
import ./state { database, State }

pub data ShownNote { key id: Text, author: Text, text: Text, at: Moment, is_mine: Bool }

pub data ShownReissue {
  key number: Int,
  admin: Text,
  at: Moment,
  reason: Text,
  old_address: Text,
  set_aside: List<Entry>,
}

// Each list has the newest first.
pub data Profile {
  graduate: Graduate,
  contact: Contact,
  intake: Heading,
  may_delete: Bool,
  may_reissue: Bool,
  has_account: Bool,
  history: List<Entry>,
  notes: List<ShownNote>,
  reissues: List<ShownReissue>,
}

export query of_offer(staff: Staff, request: Request, now: Now, id: Text) -> Profile {
  logins = database.members()
  database.read(request, db => describe(db, logins, staff, id, india.date(now)))
}

fn describe(db: State, logins: Members, staff: Staff, id: Str, today: Date) -> Profile {
  holder = holders.one(db, staff, id, today)
  intake = access.intake(db, staff, holder.offer.intake_id)
  Profile {
    graduate: Graduate(holder, holders.learn_rates(db, staff, intake, today)),
    intake: Heading(db, holder.offer.intake_id, intake, today),
    contact: Contact(holder.offer),
    may_delete: corrections.why_not_delete(db, id, holder.offer, today) is none,
    may_reissue: staff.role >= Role.admin.rank() and today < intake.starts_on,
    has_account: has_account(db, logins, holder.offer.address),
    history: checks.history(holder.offer, intake, holder.replies, today),
    notes: access.notes_on(db, staff, id).reversed().map(signed => ShownNote {
      id: signed.id,
      author: account.name_of(db, signed.author_id),
      text: signed.note.text,
      at: signed.note.at,
      is_mine: signed.author_id == staff.id,
    }),
    reissues: describe_reissues(db, staff, id),
  }
}

fn describe_reissues(db: State, staff: Staff, id: Str) -> List<ShownReissue> {
  access.reissues_of(db, staff, id).reversed().map(((number, record)) => ShownReissue {
    number,
    admin: account.name_of(db, record.admin_id),
    at: record.at,
    reason: record.reason,
    old_address: record.old_address,
    set_aside: access.set_aside_by(db, staff, id, number).reversed().map(((month, reply)) => {
      Entry { month, response: reply.answer.response(), said: Said(reply) }
    }),
  })
}

// An invitation saves an account too, but says nothing about its address until it's accepted.
fn has_account(db: State, logins: Members, address: Str) -> Bool {
  ids = db.accounts.all_with_key(it => it.address, address).keys()
  ids.any(id => logins.get(id)?.invited == false)
}

// Carries out a pasted list, once pasted_list.stet has read it.
import time { Date }
import server/backend { Staff, Tx }
import ../share/india
import ../share/labels { move_box_label }
import ./access
import ./intakes
import ./offers
import ./pasted_list { Line }
import ./rescheduling
import ./state { State }

// How many of a pasted list's people were each.
pub data Counts { added: Int = 0, moved: Int = 0, already_here: Int = 0 }

// A refusal undoes the lines before it, and their mail.
export mutation add_list(
  staff: Staff,
  edit db: State,
  edit tx: Tx,
  intake_id: Text,
  list: Text,
  may_move: Bool,
) -> Counts {
  intakes.check_takes_offers(db, staff, intake_id, india.date(tx.now))
  carry_out(staff, edit db, edit tx, intake_id, pasted_list.read(list), may_move)
}

// ## One line

type Effect = added | already_here | moved

// A line's graduate is added, is already here or is moved. Otherwise the line is refused.
// It's inline so that the prover can follow each row through the loop in `carry_out`.
inline fn carry_out_line(
  staff: Staff,
  edit db: State,
  edit tx: Tx,
  intake_id: Str,
  line: Line,
  may_move: Bool,
) -> Effect {
  address = line.contact.address()
  match db.offers.find(it => it.address, address) {
    none => {
      if last_reissued_from(db, address) is some(id) {
        present = access.offer(db, staff, id).address
        why = "The offer at {address} was reissued, and is now at {present}."
        fail pasted_list.refusal(line.number, why)
      }

      _ = offers.insert(edit db, edit tx, intake_id, line.contact)
      :added
    }
    some((_, offer)) if offer.intake_id == intake_id => :already_here
    some((id, _)) if may_move => {
      rescheduling.move_offer(staff, edit db, edit tx, id, intake_id) catch refusal {
        fail pasted_list.refusal(line.number, refusal.message)
      }

      :moved
    }
    some((_, offer)) => {
      other = access.intake(db, staff, offer.intake_id)
      why = "{offer.name} is in {other.name}. To move them here, tick “{move_box_label}”."
      fail pasted_list.refusal(line.number, why)
    }
  }
}

// The id of the offer that was the latest to be reissued away from that address.
fn last_reissued_from(db: State, address: Str) -> Text? {
  claim (result is not none) == was_ever_reissued_from(db, address)

  records = db.reissues.all_with_key(it => it.old_address, address).to_list()
  ((id, _), _) = try records.max_by(((_, record)) => record.at)
  id
}

// ## The whole list, and what's proved of it

// Takes the lines in order and counts them. An address that comes again is refused.
fn carry_out(
  staff: Staff,
  edit db: State,
  edit tx: Tx,
  intake_id: Str,
  lines: [Line],
  may_move: Bool,
) -> Counts {
  spec today = india.date((old tx).now)

  // Nothing changes but the offers that the list names, and who is still to be told their date.
  claim identical(db, State { ..old db, offers: db.offers, untold: db.untold })
  claim if succeeds {
    only_brings_listed(old db, db, intake_id, lines, may_move, today)
  }

  // An old sheet never gives a new offer to an address that a reissue has left.
  claim if succeeds {
    every id: Text {
      if (old db).offers.row(id) is none and db.offers.row(id) is some(added) {
        not was_ever_reissued_from(db, added.address)
      }
    }
  }

  // Afterward everyone on it is here, and such a list changes nothing. Mail is queued in `tx`.
  claim if succeeds { are_all_in(db, intake_id, lines) }
  claim if are_all_in(old db, intake_id, lines) { identical(db, old db) and identical(tx, old tx) }

  claim if succeeds {
    result.added + result.moved + result.already_here == lines.size
  }

  var counts = Counts {}, line_numbers = Map<Text, Int>()
  for done, line in lines {
    invariant only_brings_listed(old db, db, intake_id, lines, may_move, today)
    invariant are_all_in(db, intake_id, lines[..done])
    invariant if are_all_in(old db, intake_id, lines) {
      identical(db, old db) and identical(tx, old tx)
    }

    invariant counts.added + counts.moved + counts.already_here == done

    address = line.contact.address()
    if line_numbers.get(address) is some(earlier) {
      fail pasted_list.refusal(line.number, "{address} is also on line {earlier}.")
    }

    line_numbers[address] = line.number
    match carry_out_line(staff, edit db, edit tx, intake_id, line, may_move) {
      :added => counts.added += 1
      :already_here => counts.already_here += 1
      :moved => counts.moved += 1
    }
  }

  counts
}

// Whether each line's address holds an offer in that intake.
spec fn are_all_in(db: State, intake_id: Str, lines: [Line]) -> Bool {
  every line in lines {
    any id: Text {
      db.offers.row(id) is some(offer)
        and offer.address == line.contact.address()
        and offer.intake_id == intake_id
    }
  }
}

// Whether each offer that differs has its address on a line, and was added or moved to that intake.
spec fn only_brings_listed(
  before: State,
  after: State,
  intake_id: Str,
  lines: [Line],
  may_move: Bool,
  today: Date,
) -> Bool {
  every id: Text {
    if after.offers.row(id) != before.offers.row(id) {
      after.offers.row(id) is some(now)
        and now.intake_id == intake_id
        and lines.any(line => line.contact.address() == now.address)
        and if before.offers.row(id) is some(was) {
          may_move and rescheduling.is_fair_move(before, was, now, today)
        }
    }
  }
}

spec fn was_ever_reissued_from(db: State, address: Str) -> Bool {
  any key: (Text, Int) { db.reissues.row(key)?.old_address == address }
}

// Recording who actually joined.
import calls
import server/backend { Staff, Tx }
import ../share/answers { Outcome }
import ../share/india
import ./access
import ./state { Offer, State }

// An offer, and the outcome that the recruiter's screen showed for it. `may_replace` says that they
// were asked about changing that one, and agreed.
pub data ShownOutcome { id: Text, outcome: Outcome?, may_replace: Bool = false }

// Records one outcome for all of these offers, or clears theirs if it's none.
export mutation record(
  staff: Staff,
  edit db: State,
  edit tx: Tx,
  offers: List<ShownOutcome>,
  outcome: Outcome?,
) {
  // Each of these offers gets that outcome, and nothing else changes.
  claim identical(db, State { ..old db, offers: db.offers })
  claim if succeeds {
    every id: Text {
      db.offers.row(id) == (old db).offers.row(id).map(was => {
        if offers.any(it => it.id == id) { Offer { ..was, outcome } } else { was }
      })
    }
  }

  // No recorded outcome changes, unless the recruiter saw that very one and confirmed it.
  claim if succeeds {
    every id: Text {
      if (old db).offers.row(id)?.outcome is some(was) and db.offers.row(id)?.outcome != was {
        offers.any(it => it.id == id and it.outcome == was and it.may_replace)
      }
    }
  }

  for done, shown in offers {
    invariant every id: Text {
      db.offers.row(id) == (old db).offers.row(id).map(was => {
        if offers[..done].any(it => it.id == id) { Offer { ..was, outcome } } else { was }
      })
    }

    offer = access.offer(db, staff, shown.id)
    if access.intake(db, staff, offer.intake_id).starts_on > india.date(tx.now) {
      fail calls.invalid("{offer.name}'s offer stands until their joining date. Record it then.")
    }

    // Two recruiters who agree needn't be told about each other.
    if offer.outcome != shown.outcome and offer.outcome != outcome {
      fail calls.invalid(
        "Someone else has just changed {offer.name}'s outcome, so nothing was recorded. Please look again."
      )
    }

    if offer.outcome is not none and offer.outcome != outcome and not shown.may_replace {
      fail calls.invalid(
        "{offer.name} has an outcome, and changing it wasn't confirmed, so nothing was recorded. Please look again."
      )
    }

    db.offers.put(shown.id, Offer { ..offer, outcome })
  }
}

// The rules about how saved rows may change. Each compares the State before and after a change,
// and state.stet applies them all to every change. state.tests breaks each one on purpose.
import server/saved_state { Tx }
import ./roles { Role }
import ./state { State }

fn is_recruiter(tx: Tx) -> Bool { tx.role >= Role.recruiter.rank() }

pub fn keeps_names(before: State, after: State, tx: Tx) -> Bool {
  is_recruiter(tx) or after.names.all_changes(before.names, (id, _, _) => id == tx.user_id)
}

pub fn only_recruiters_keep_records(before: State, after: State, tx: Tx) -> Bool {
  is_recruiter(tx)
    or (after.intakes.all_changes(before.intakes, (_, _, _) => false)
      and after.offers.all_changes(before.offers, (_, _, _) => false))
}

pub fn offers_have_intakes(before: State, after: State) -> Bool {
  after.offers.all_new_values(before.offers, offer => offer.intake_id, id => after.intakes.has(id))
    and after.intakes.all_changes(before.intakes, (id, _, _) => {
      after.intakes.has(id) or after.offers.count_by(it => it.intake, id) == 0
    })
}

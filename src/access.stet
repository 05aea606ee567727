// Who may see what. Queries and mutations get their rows from these functions. Only a recruiter's
// request comes with a `Staff`, so a function that takes one can't be called for anyone else.
import calls
import server/backend { Staff }
import ./state { Intake, Offer, State }

// Every intake with its id, the earliest first.
pub fn intakes(db: State, _staff: Staff) -> List<(Text, Intake)> {
  db.intakes.all().to_list().sorted_by(((_, intake)) => intake.starts_on)
}

pub fn intake(db: State, _staff: Staff, id: Str) -> Intake {
  db.intakes.get(id) else fail calls.not_found("There's no such intake.")
}

// An intake's offers, with their ids.
pub fn offers_in(db: State, _staff: Staff, intake_id: Str) -> List<(Text, Offer)> {
  db.offers.all_with_key(it => it.intake, intake_id).to_list()
}

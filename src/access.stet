// Who may see what. Queries and mutations get their rows from these functions. Only a recruiter's
// request comes with a `Staff`, so a function that takes one can't be called for anyone else.
import server/backend { Staff }
import ./state { Intake, State }

// Every intake with its id, the earliest first.
pub fn intakes(db: State, _staff: Staff) -> List<(Text, Intake)> {
  db.intakes.all().to_list().sorted_by(((_, intake)) => intake.starts_on)
}

// The intakes that recruiters plan.
import calls
import time { Date }
import server/backend { Now, Staff, Tx }
import ../share/india
import ../share/progress { Progress }
import ./access
import ./stages { Stage }
import ./state { Intake, IntakeName, Seats, State }

// What a recruiter sees and sets of an intake.
pub data Plan { name: IntakeName, starts_on: Date, seats: Seats }

pub fn Plan.new(intake: Intake) -> Plan {
  Plan { name: intake.name, starts_on: intake.starts_on, seats: intake.seats }
}

pub fn Plan.to_intake(self) -> Intake {
  Intake { name: @name, starts_on: @starts_on, seats: @seats }
}

pub data Heading { id: Text, plan: Plan, days_to_go: Int, stage: Stage, progress: Progress }

pub fn Heading.new(db: State, id: Str, intake: Intake, today: Date) -> Heading {
  recorded = db.offers.count_by(it => it.recorded, id)
  Heading {
    id,
    plan: Plan(intake),
    days_to_go: time.days_between(today, intake.starts_on),
    stage: stages.of(intake.starts_on, today),
    progress: Progress {
      has_started: intake.starts_on <= today,
      recorded,
      to_record: db.offers.count_by(it => it.intake, id) - recorded,
    },
  }
}

// Every intake's, the earliest first.
pub fn headings(db: State, staff: Staff, today: Date) -> List<Heading> {
  access.intakes(db, staff).map(((id, intake)) => Heading(db, id, intake, today))
}

export query heading(staff: Staff, db: State, now: Now, id: Text) -> Heading {
  Heading(db, id, access.intake(db, staff, id), india.date(now))
}

export query upcoming(staff: Staff, db: State, now: Now) -> List<Heading> {
  headings(db, staff, india.date(now)).filter(it => not it.progress.has_started)
}

export mutation add(_: Staff, edit db: State, edit tx: Tx, plan: Plan) -> Text {
  if plan.starts_on <= india.date(tx.now) {
    fail calls.invalid("Choose a joining date that's still to come.", field: "starts_on")
  }

  id = tx.new_id()
  db.intakes.insert(id, plan.to_intake())
  id
}

pub fn check_takes_offers(db: State, staff: Staff, intake_id: Str, today: Date) {
  intake = access.intake(db, staff, intake_id)
  if intake.starts_on <= today {
    fail calls.invalid("{intake.name} has already started, so nobody can be added to it.")
  }
}

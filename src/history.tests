// A firm whose rates differ at each stage. Three cases are enough, and everyone who answers does so
// on the 5th. July's intake joined on 15 July 2027, and taught these rates:
//
//   months to go         2        1        0        final
//   certain → certain    4 of 8   3 of 5   3 of 4   3 of 3
//   certain → wavering            1 of 3   0 of 1
//   silent → silent      1 of 3   1 of 3   1 of 3   1 of 3
//
// December's intake has twenty offers from 1 August, and joins on 15 December.
import time { Date }
import ./helpers {
  add_graduate, add_intake, admin, day, go_to, make_three_cases_enough, recording, says,
}
import ./story { Part, answer_for }

const july: List<Part> = [
  Part { name: "j1", answers: "ccccc", outcome: :joined },
  Part { name: "j2", answers: "ccccc", outcome: :joined },
  Part { name: "j3", answers: "ccccc", outcome: :joined },
  Part { name: "j4", answers: "ccccx", outcome: :did_not_join },
  Part { name: "j5", answers: "cccww", outcome: :did_not_join },
  Part { name: "j6", answers: "ccwww", outcome: :joined },
  Part { name: "j7", answers: "ccwww", outcome: :did_not_join },
  Part { name: "j8", answers: "ccwww", outcome: :did_not_join },
  Part { name: "j9", answers: "-----", outcome: :joined },
  Part { name: "j10", answers: "-----", outcome: :did_not_join },
  Part { name: "j11", answers: "-----", outcome: :did_not_join },
  Part { name: "isha", answers: "ccccc" },
]

// `offers` has each offer's id by its holder's name. `steady` has those who say "certain" each
// month, with their joining dates.
pub data History {
  today: Date,
  july: Text,
  december: Text = "",
  offers: Map<Text, Text> = Map(),
  steady: List<(Text, Date)> = [],
}

pub fn until(date: Str) -> History {
  make_three_cases_enough()
  var history = History { today: day("2027-03-01"), july: add_intake("July", "2027-07-15") }
  for part in july {
    history.offers[part.name] = add_graduate(history.july, part.name)
  }

  history.go_on_to(date)
  history
}

// Adds an intake whose graduates always say "certain", and returns its id.
pub fn History.add_steady(edit self, name: Str, starts_on: Str, people: [Text]) -> Text {
  id = add_intake(name, starts_on)
  for person in people {
    @offers[person] = add_graduate(id, person)
    @steady.push((person, day(starts_on)))
  }

  id
}

pub fn decembers_people() -> List<Text> { ["meera", "nila"] + List.filled_by(18, i => "d{i + 3}") }

pub fn History.go_on_to(edit self, date: Str) {
  while @today < day(date) {
    @today = @today.plus_days(1) else panic("that's a date")
    if @today.day == 5 { @answer() }
    if @today == day("2027-07-15") { @record_july() }
    if @today == day("2027-08-01") {
      go_to("{@today}")
      @december = @add_steady("December", "2027-12-15", decembers_people())
    }
  }

  go_to(date)
}

fn History.answer(self) {
  go_to("{@today}")
  for part in july {
    letter = part.answers.bytes.get(Int(@today.month) - 3) else continue
    if answer_for(letter) is some(answer) { says(part.name, answer) }
  }

  for (name, joins_on) in @steady {
    if @today < joins_on { says(name, :certain) }
  }
}

fn History.record_july(self) {
  go_to("{@today}")
  for part in july {
    if part.outcome is some(outcome) { admin().send(recording([@offers[part.name]], outcome)) }
  }
}
